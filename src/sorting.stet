// The order in which composers and works are listed.
import ./identity
import ./tokens { Tokens }

// Puts No. 2 before No. 10, and Symphony No. 5 before Symphonie n° 9.
pub fn sort_key(title: Str) -> Text { Tokens(title).words().map(word => sortable(word)).join(" ") }

fn sortable(word: Str) -> Text {
  if word.bytes.all(byte => byte.is_digit()) { return word.pad_start(8, '0') }
  identity.in_english(word) else word
}
