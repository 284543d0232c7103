// Lengths of time, as the export writes them and as a presenter reads them.

// A track lasts less than 100 hours, which is the most that hh:mm:ss can say.
pub type TrackSeconds = Int where 1 <= it < 100 * 3600

// The seconds of silence that the playout leaves between one track and the next.
pub type Gap = Int where 0 <= it <= 60

pub const clock_marks = ascii_set(":'")
const decimal_marks = ascii_set(".,")

// A length as it's written, in whole seconds: any fraction but 0 counts as one more.
pub spec fn seconds_written(text: [u8]) -> Int {
  length = if text.last() == '"' { text[..text.size - 1] } else { text }
  point = length.find_where(byte => byte is '.' | ',') else length.size
  in_base_sixty(0, length[..point])
    + if length[point..].any(byte => byte is '1'..='9') { 1 } else { 0 }
}

// Each : or ' multiplies what's before it by 60. `carried` is added to the first number.
spec fn in_base_sixty(carried: Int, clock: [u8]) -> Int {
  mark =
    clock.find_where(byte => byte is ':' | '\'') else return carried + value_of_digits(clock, 10)
  in_base_sixty(60 * (carried + value_of_digits(clock[..mark], 10)), clock[mark + 1..])
}

// Reads 7:22, 7'22", 1:07:22 or a plain number of seconds. A fraction of a second is rounded up,
// so that a track is never taken to be shorter than it is.
pub fn parse(text: Str) -> TrackSeconds? {
  claim if result is some(length) { length == seconds_written(text.bytes) }

  (whole, fraction) = text.trim_suffix("\"").cut_in(decimal_marks)
  seconds = try parse_clock(whole)
  digits = fraction else return TrackSeconds.of(seconds)

  // 4.30 may mean four and a half minutes, so it mustn't be read as five seconds.
  if whole.find_in(clock_marks) is none { return none }
  if digits.is_empty() or not digits.bytes.all(byte => byte.is_digit()) { return none }
  TrackSeconds.of(if digits.bytes.all(byte => byte == '0') { seconds } else { seconds + 1 })
}

fn parse_clock(text: Str) -> Int? {
  claim if result is some(total) { total == in_base_sixty(0, text.bytes) }

  (first, after_first) = try parse_part(text)
  (second, after_second) = try parse_part(after_first else return first)
  if second >= 60 { return none }
  (third, after_third) = try parse_part(after_second else return first * 60 + second)
  if third < 60 and after_third is none { first * 3600 + second * 60 + third } else { none }
}

// Returns the first number, and what follows its mark if it has one.
fn parse_part(text: Str) -> (TrackPart, Str?)? {
  claim if result is some((number, after)) {
    every carried: Int {
      in_base_sixty(carried, text.bytes)
        == if after is some(more) {
          in_base_sixty(60 * (carried + number), more.bytes)
        } else {
          carried + number
        }
    }
  }

  (digits, rest) = text.cut_in(clock_marks)
  (try TrackPart.of(try digits.parse_digits(10)), rest)
}

type TrackPart = Int where 0 <= it < 100 * 3600

// Presenters count in minutes, so an hour and seven minutes is 67:00.
pub fn format(seconds: Int) -> Text { "{seconds / 60}:{(seconds % 60).zero_pad(2)}" }

test parse {
  "7:22"                   => 442
  `7'22"`                  => 442
  "1:07:22"                => 4042
  "67:22"                  => 4042
  "442"                    => 442
  "7:22.000"               => 442
  "7:22,001"               => 443
  "4.30"                   => none
  "7:60"                   => none
  "1:60:00"                => none
  "1:00:00:00"             => none
  "7:22."                  => none
  "0:00"                   => none
  "-5"                     => none
  ""                       => none

  "9223372036854775807:00" => none
}

test "however a length is written, it's rounded up to the second" (
  minutes: u8,
  drawn: u16,
  has_hours: Bool,
  is_french: Bool,
) {
  milliseconds = 1 + Int(drawn) % 59_999
  (mark, point, close) = if is_french { ("'", ",", "\"") } else { (":", ".", "") }
  start = if has_hours { "{minutes / 60}:{(minutes % 60).zero_pad(2)}" } else { "{minutes}" }
  seconds = "{(milliseconds / 1000).zero_pad(2)}{point}{(milliseconds % 1000).zero_pad(3)}"
  expect parse("{start}{mark}{seconds}{close}") == 60 * Int(minutes) + milliseconds.ceil_div(1000)
}

test "a length reads back as it was written" (seconds: TrackSeconds) {
  expect parse(format(seconds)) == seconds
}
