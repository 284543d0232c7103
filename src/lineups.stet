// Decides whether a work is a concerto, a trio, a quartet or a quintet, whose players can't change.
import ./entries { Entry }
import ./export { Album }
import ./takes { Lineup }
import ./titles

// Any album's title for the work counts, but a movement's doesn't. That may be a compilation's
// "Trio, K. 588", or a subtitle that only some of an album's tracks have.
pub fn lineup_of(entries: [Entry], listed_titles: [Text] = []) -> Lineup {
  has_movements = entries.any(entry => entry.title.says_movement())
  var written = Set.of(listed_titles), by_album = Map<Album, List<Text>>()
  for entry in entries {
    if has_movements and not entry.title.says_movement() { continue }
    written.add(entry.title.work)
    by_album.get_or_insert(entry.track.album, []).push(entry.title.subtitle)
  }

  for _, on_album in by_album {
    if on_album.size > 1 and on_album.all(each => each == on_album[0]) { written.add(on_album[0]) }
  }

  words = written.keys().flat_map(title => titles.plain_words(title))
  if words.any(word => fixed_lineups.words().has(word)) { :fixed } else { :changing }
}

const fixed_lineups = """
  concerto concertos concerti trio trios quartet quartets quatuor quatuors quintet quintets
  quintette quintettes
  """
