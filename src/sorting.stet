// The order in which composers and works are listed.
import ./identity
import ./tokens { Tokens }

// Puts No. 2 before No. 10, and Symphony No. 5 before Symphonie n° 9.
pub fn sort_key(title: Str) -> Text { Tokens(title).words().map(word => sortable(word)).join(" ") }

fn sortable(word: Str) -> Text {
  if word.bytes.all(byte => byte.is_digit()) { return word.pad_start(8, '0') }
  identity.in_english(word) else word
}

pub fn positions_of<K: Key + Copy>(keys: [K]) -> Map<K, Int> {
  Map.of_pairs(List.filled_by(keys.size, at => (keys[at], at)))
}
