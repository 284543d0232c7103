// Lengths of time, as the export writes them and as a presenter reads them.

// A track lasts less than 100 hours, which is the most that hh:mm:ss can say.
pub type TrackSeconds = Int where 1 <= it < 100 * 3600

// Reads 7:22, 7'22", 1:07:22 or a plain number of seconds. A fraction of a second is rounded up,
// so that a track is never taken to be shorter than it is.
pub fn parse(text: Str) -> TrackSeconds? {
  clock = text.trim_suffix("\"").replace("'", ":").replace(",", ".")
  (whole, fraction) = clock.cut('.')
  var parts = List<Int>()
  for part in whole.split(':') { parts.push(try TrackPart.of(try part.parse_digits(10))) }

  seconds = match parts {
    // 4.30 may mean four and a half minutes, so it mustn't be read as five seconds.
    [total] if fraction is none => total
    [minutes, rest] if rest < 60 => minutes * 60 + rest
    [hours, minutes, rest] if minutes < 60 and rest < 60 => hours * 3600 + minutes * 60 + rest
    else => return none
  }

  digits = fraction else return TrackSeconds.of(seconds)
  if digits.is_empty() or not digits.bytes.all(byte => byte.is_digit()) { return none }
  TrackSeconds.of(if digits.bytes.all(byte => byte == '0') { seconds } else { seconds + 1 })
}

type TrackPart = Int where 0 <= it < 100 * 3600

// Presenters count in minutes, so an hour and seven minutes is 67:00.
pub fn format(seconds: Int) -> Text { "{seconds / 60}:{(seconds % 60).zero_pad(2)}" }

test parse {
  "7:22"                   => 442
  `7'22"`                  => 442
  "1:07:22"                => 4042
  "67:22"                  => 4042
  "442"                    => 442
  "7:22.000"               => 442
  "7:22,001"               => 443
  "4.30"                   => none
  "7:60"                   => none
  "7:22."                  => none
  "0:00"                   => none
  "-5"                     => none
  ""                       => none

  "9223372036854775807:00" => none
}

test "a length reads back as it was written" (seconds: TrackSeconds) {
  expect parse(format(seconds)) == seconds
}
