// Sorts one composer's tracks into works, which the station's list may name.
import ./entries { Entry }
import ./identity
import ./matching { Chooser, Matcher }
import ./sorting
import ./subtitles
import ./takes

// The tracks of each work.
pub data Grouping {
  listed: List<List<Entry>>,  // for each of the composer's rows, even one that matches no track
  unlisted: List<List<Entry>> = [],
}

pub spec fn Grouping.has(self, entry: Entry) -> Bool {
  takes.is_in_a_part(entry, @listed) or takes.is_in_a_part(entry, @unlisted)
}

pub fn by_work(take entries: List<Entry>, matcher: Matcher, row_count: Size) -> Grouping {
  claim result.listed.size == row_count
  claim every entry: Entry { result.has(entry) == (old entries).has(entry) }

  groups = group_by_clue(entries)
  var found = Grouping { listed: List.filled(row_count, List<Entry>()) }
  for done, group in groups {
    invariant every entry: Entry {
      found.has(entry) == takes.is_in_a_part(entry, groups[..done])
    }

    // A set is split first, so that a row that takes one of its works can't change the others.
    chooser = matcher.chooser(group)
    for of_work in split_set(group) { found.add(of_work, chooser) }
  }

  found
}

// A track goes to the row that names it, and the others stay together as a work.
fn Grouping.add(edit self, take entries: List<Entry>, chooser: Chooser?) {
  claim @listed.size == old @listed.size
  claim every entry: Entry {
    @has(entry) == ((old self).has(entry) or (old entries).has(entry))
  }

  by_row = chooser else return @unlisted.push(entries)
  var rest = List<Entry>()
  for at, entry in take entries {
    invariant every each: Entry {
      (rest.has(each) or takes.is_in_a_part(each, @listed))
        == ((old entries)[..at].has(each) or takes.is_in_a_part(each, old @listed))
    }

    match by_row.row_of(entry) {
      some(row) => @listed[row].push(entry)
      none => rest.push(entry)
    }
  }

  if not rest.is_empty() { @unlisted.push(rest) }
}

// Each group is a work, or a set of works that share a catalog number.
fn group_by_clue(take entries: List<Entry>) -> List<List<Entry>> {
  claim every entry: Entry {
    takes.is_in_a_part(entry, result) == (old entries).has(entry)
  }

  clues = identity.identify(entries.map(entry => entry.title.work))
  in_order = Set.of(clues.values()).keys().sorted_by(clue => (clue.rank(), clue.text[..]))
  positions = sorting.positions_of(in_order)
  var groups = List.filled(positions.size, List<Entry>())
  for at, entry in take entries {
    invariant every each: Entry {
      takes.is_in_a_part(each, groups) == (old entries)[..at].has(each)
    }

    groups[positions[clues[entry.title.work]]].push(entry)
  }

  groups
}

fn split_set(entries: [Entry]) -> List<List<Entry>> {
  claim every entry: Entry { takes.is_in_a_part(entry, result) == entries.has(entry) }

  division = subtitles.Division(entries)
  entries.group_by(entry => division.work_of(entry)).values()
}
