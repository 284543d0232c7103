// A track of the export, with all that the rules need to know about it.
import ./credits
import ./export { Track }
import ./titles { Title }

// The lowest and the highest track number that the export has for a disc, whatever the composer.
pub data Extent { first: Size, last: Size }

// A track, what was read from its title and its credits, and the extent of its disc.
pub data Entry { track: Track, title: Title, names: List<Text>, extent: Extent }

pub fn Entry.new(take track: Track, extent: Extent) -> Entry {
  Entry { title: titles.of_track(track), names: credits.parse(track.performers), track, extent }
}
