// The time that's left, and the recordings that fit in it.
import ./performances { Performance }
import ./recordings { Recording }

// What the presenter has typed: minutes, and then perhaps a colon and seconds.
pub type Typed { pub readonly text: Text = "" }

pub fn Typed.new() -> Typed { Typed {} }

// A key that wouldn't leave a time is ignored. Ignoring a digit never makes the slot longer.
pub fn Typed.add(edit self, key: Char) {
  // Once a time has been begun, no key is dropped.
  claim if old @text != "" { @text == old @text + "{key}" }

  longer = "{@text}{key}"
  if parse(longer) is not none { @text = longer }
}

pub fn Typed.delete_last(edit self) { _ = @text.pop() }

// It's none if nothing has been typed.
pub fn Typed.seconds(self) -> Int? { parse(@text) }

// 12:3 is 12:03, the shorter of the two things that it could mean.
fn parse(text: Str) -> Int? {
  (minutes, rest) = text.cut(':')
  whole = try (try minutes.parse_digits(10)).checked_mul(60)
  if (rest else "").is_empty() { return whole }
  digits = try rest
  seconds = try digits.parse_digits(10)
  if digits.size <= 2 and seconds < 60 { whole.checked_add(seconds) } else { none }
}

// Worded from the tracks, and not from the totals that a Performance keeps.
pub spec fn is_offerable(edition: Performance, slot_seconds: Int) -> Bool {
  edition.tracks.entries.sum(entry => entry.track.seconds) <= slot_seconds
    and performances.plays_through(edition.spans, edition.work.movements.size)
}

// Keeps the editions that are complete and fit. One reissue may fit where another is a second over.
pub fn narrow(all: [Recording], slot_seconds: Int) -> List<Recording> {
  // Nothing that's offered runs over, or is incomplete.
  claim every offer in result {
    every edition in offer.editions { is_offerable(edition, slot_seconds) }
  }

  // Nothing that could be offered is left out.
  claim every recording in all {
    every edition in recording.editions {
      if is_offerable(edition, slot_seconds) {
        any offer in result { offer.editions.has(edition) }
      }
    }
  }

  all.filter_map(recording => {
    editions = recording.editions.filter(each => each.is_complete and each.seconds <= slot_seconds)
    if editions.is_empty() { none } else { Recording { editions } }
  })
}
