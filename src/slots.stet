// The time that's left, and the recordings that fit in it.
import ./lengths { Gap }
import ./performances { Performance }
import ./recordings { Recording }

// The keys that the presenter has typed for the time, whether or not they make one.
pub type Typed { pub readonly text: Text = "" }

pub type Reading = blank | seconds(Int) | invalid

pub fn Typed.new() -> Typed { Typed {} }

// Only a digit, : or ' begins a time.
pub fn Typed.add(edit self, key: Char) {
  // Once a time has been begun, no key is dropped.
  claim if old @text != "" { @text == old @text + "{key}" }
  claim if old @text == "" {
    @text == if key is '0'..='9' | ':' | '\'' { "{key}" } else { "" }
  }

  if @text != "" or key is '0'..='9' | ':' | '\'' { @text += "{key}" }
}

pub fn Typed.delete_last(edit self) { _ = @text.pop() }

pub fn Typed.reading(self) -> Reading {
  claim (result is :blank) == (@text == "")

  // A time is just what its keys say, and is only refused if it's too large to hold.
  claim if result is :seconds(slot) { time_written(@text.bytes) == slot }
  claim if @text != "" and time_written(@text.bytes) is some(meant) and meant <= Int.max_value() {
    result is :seconds(_)
  }

  if @text == "" { return :blank }
  if parse(@text) is some(seconds) { :seconds(seconds) } else { :invalid }
}

// Minutes, and then perhaps a mark, up to two digits of seconds and a ". No digits means 0.
pub spec fn time_written(keys: [u8]) -> Int? {
  mark_at = keys.find_where(key => not key.is_digit()) else return 60 * value_of_digits(keys, 10)
  if keys[mark_at] is not (':' | '\'') { return none }
  seconds = keys[mark_at + 1..if keys.last() == '"' { keys.size - 1 } else { keys.size }]
  if seconds.size > 2
      or seconds.any(key => not key.is_digit())
      or value_of_digits(seconds, 10) >= 60 {
    return none
  }

  60 * value_of_digits(keys[..mark_at], 10) + value_of_digits(seconds, 10)
}

// Reads 35, 35:30, 35'30" or :45. 12:3 is 12:03, the shorter of the two things that it could mean.
fn parse(text: Str) -> Int? {
  claim if result is some(slot) { time_written(text.bytes) == slot }
  claim if time_written(text.bytes) is some(meant) and meant <= Int.max_value() {
    result is not none
  }

  (minutes, rest) = text.cut_in(lengths.clock_marks)
  whole = if minutes.is_empty() { 0 } else { try (try minutes.parse_digits(10)).checked_mul(60) }

  // A " only closes seconds, so that 45" isn't taken for 45 minutes.
  digits = (rest else "").trim_suffix("\"")
  if digits.is_empty() { return whole }
  seconds = try digits.parse_digits(10)
  if digits.size <= 2 and seconds < 60 { whole.checked_add(seconds) } else { none }
}

// Worded from the tracks, and not from the totals that a Performance keeps.
pub spec fn is_offerable(edition: Performance, slot_seconds: Int, gap: Gap) -> Bool {
  entries = edition.tracks.entries
  entries.sum(entry => entry.track.seconds) + gap * (entries.size - 1) <= slot_seconds
    and edition.has_all_of_work()
}

// Keeps the editions that are complete and fit, with the silence between their tracks. One reissue
// may fit where another is a second over.
pub fn narrow(all: [Recording], slot_seconds: Int, gap: Gap = 0) -> List<Recording> {
  // Nothing that's offered runs over, or is incomplete.
  claim every offer in result {
    every edition in offer.editions { is_offerable(edition, slot_seconds, gap) }
  }

  claim every offer in result {
    any recording in all { offer.is_part_of(recording) }
  }

  // Nothing that could be offered is left out.
  claim every recording in all {
    every edition in recording.editions {
      if is_offerable(edition, slot_seconds, gap) {
        any offer in result { offer.editions.has(edition) }
      }
    }
  }

  all.filter_map(recording => {
    editions = recording.editions.filter(
      each => each.is_complete and each.seconds_on_air(gap) <= slot_seconds
    )
    if editions.is_empty() { none } else { Recording { editions } }
  })
}
