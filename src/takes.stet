// A take is the tracks of one performance on one album. This says what every take has to meet, and
// cuts.stet finds where each one ends.
import ./discs
import ./entries { Entry }
import ./export { Track }
import ./titles { Title }

// Singers may take turns, but nobody can replace a player of a concerto or a quartet.
pub type Lineup = changing | fixed

pub type Take {
  pub readonly entries: List<Entry>,
  pub readonly lineup: Lineup,
  // In a listed work, the title of the album's next track, if that starts another of its takes.
  // Albums with one title and no id may have several.
  pub readonly next_titles: List<Title> = [],
}
  // Movements from different performances are never mixed.
  claim is_one_performance(@entries, @lineup)

// The tracks are side by side on one album, from one year and one occasion, no two are marked as
// different recordings, and their credits agree.
pub spec fn is_one_performance(entries: [Entry], lineup: Lineup) -> Bool {
  (every at in 1..entries.size { discs.comes_next(entries[at - 1], entries[at]) })
    and (every entry in entries {
      entry.track.album == entries[0].track.album
        and entry.track.year == entries[0].track.year
        and entry.title.occasion == entries[0].title.occasion
    })
    and has_no_rivals(entries)
    and credits_agree(entries, lineup)
}

spec fn has_no_rivals(entries: [Entry]) -> Bool {
  every one in entries {
    every other in entries {
      if one.title.is_one_of_several and other.title.is_one_of_several {
        one.title.mark == other.title.mark
      }
    }
  }
}

// Credits that differ have the same two performers throughout. In a fixed lineup, one track also
// credits everyone.
spec fn credits_agree(entries: [Entry], lineup: Lineup) -> Bool {
  entries.size > 0
    and ((every entry in entries { entry.names == entries[0].names })
      or (any one in entries[0].names {
        any other in entries[0].names {
          one != other
            and every entry in entries { entry.names.has(one) and entry.names.has(other) }
        }
      }))
    and if lineup is :fixed {
      any tutti in entries {
        every entry in entries {
          every name in entry.names { tutti.names.has(name) }
        }
      }
    }
}

// What a listener would notice: one soloist in one movement, and a rival in another. If two players
// of a fixed lineup are in a take, they play together on some track.
pub proof fn no_player_is_replaced(made: Take, one: Text, other: Text) {
  require made.lineup is :fixed
  require any entry in made.entries { entry.names.has(one) }
  require any entry in made.entries { entry.names.has(other) }
  claim any entry in made.entries { entry.names.has(one) and entry.names.has(other) }
}

// What a listener would notice: the album has something else between two of a take's tracks.
pub spec fn is_uninterrupted(entries: [Entry], all: [Track]) -> Bool {
  every at in 1..entries.size {
    plays_before(entries[at - 1].track, entries[at].track) and not any other in all {
      plays_before(entries[at - 1].track, other) and plays_before(other, entries[at].track)
    }
  }
}

pub spec fn plays_before(one: Track, other: Track) -> Bool {
  one.album == other.album
    and (one.disc < other.disc or (one.disc == other.disc and one.number < other.number))
}

pub proof fn nothing_comes_between(made: Take, all: [Track]) {
  require every entry in made.entries { discs.spans_disc(entry.extent, entry.track, all) }
  claim is_uninterrupted(made.entries, all)
}

// Returns none unless the tracks are one performance.
pub fn Take.of(take entries: List<Entry>, lineup: Lineup) -> Take? {
  claim (result is not none) == is_one_performance(old entries, lineup)
  claim if result is some(made) { made.entries == old entries and made.lineup == lineup }

  for at in 1..entries.size {
    if not follows(entries[at - 1], entries[at]) { return none }
  }

  if entries.first_where(entry => entry.title.is_one_of_several) is some(marked)
      and entries.any(entry => entry.title.is_rival_of(marked.title)) {
    return none
  }

  if has_one_cast(entries, lineup) { Take { entries, lineup } } else { none }
}

// One name in common is too few: an orchestra under two conductors gives two performances.
fn has_one_cast(entries: [Entry], lineup: Lineup) -> Bool {
  claim result == credits_agree(entries, lineup)

  first = entries.first() else return false
  if entries.all(entry => entry.names == first.names) { return true }
  core = first.names.filter(name => entries.all(entry => entry.names.has(name)))
  core.any(name => name != core[0])
    and (lineup is :changing
      or entries.any(tutti => entries.all(entry => entry.names.all(name => tutti.names.has(name)))))
}

// Whether one take could have both, side by side.
pub fn follows(before: Entry, after: Entry) -> Bool {
  discs.is_adjacent(before, after)
    and after.track.year == before.track.year
    and after.title.occasion == before.title.occasion
}

// Each take has the title of any other that starts straight after it on its album, and no title
// but those.
pub spec fn know_what_follows(all: [Take]) -> Bool {
  every one in all {
    (every other in all {
      if other.entries.first() is some(first) and is_after(one, first) {
        one.next_titles.has(first.title)
      }
    })
      and every title in one.next_titles {
        any other in all {
          other.entries.first() is some(first) and is_after(one, first) and first.title == title
        }
      }
  }
}

spec fn is_after(earlier: Take, later: Entry) -> Bool {
  earlier.entries.last() is some(last) and discs.comes_next(last, later)
}

pub fn with_next_titles(take all: List<Take>) -> List<Take> {
  claim know_what_follows(result)
  claim result.size == old all.size
    and every at, each in result { each.entries == (old all)[at].entries }

  spec firsts = all.map(each => each.entries[0])
  index = discs.Index(all.map(each => each.entries[0]))
  for at, edit each in all {
    invariant every done in all[..at] {
      every title in done.next_titles {
        any first in firsts { is_after(done, first) and first.title == title }
      }
    }

    each.next_titles = index.after(each.entries[each.entries.size - 1]).map(next => next.title)
  }

  prove every at, first in firsts { all[at].entries.first() == first }

  all
}

pub spec fn is_in_a_take(entry: Entry, all: [Take]) -> Bool {
  any each in all { each.entries.has(entry) }
}

pub spec fn is_in_a_part(entry: Entry, parts: [List<Entry>]) -> Bool {
  any part in parts { part.has(entry) }
}
