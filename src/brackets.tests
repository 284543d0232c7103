// The table at the top of brackets.stet, tried on the code that reads titles and credits.
import ./credits
import ./fixtures
import ./titles

// What's found when each kind of thing is put in place of the @.
fn found_in(pattern: Str) -> Text {
  written = ["Live", "1946", "Part 2"].map(words => pattern.replace("@", words))
  read = fixtures.nine_minute_album("A", written).map(track => titles.of_track(track))
  var found = List<Text>()
  if read[0].occasion != "" { found.push("remark") }
  if read[1].mark != "" { found.push("mark") }
  if credits.parse(pattern.replace("@", "dir. Davis")).has("davis") { found.push("conductor") }
  if read[2].in_part is not none { found.push("part") }
  found.join(" ")
}

test found_in {
  "Suite: II. Air (@)"                  => "remark mark conductor part"
  "Suite: II. Air [@]"                  => "remark mark conductor part"
  "Suite: II. Air (Lent (@))"           => "remark mark conductor part"
  "(@) Suite: II. Air"                  => "conductor"
  "Suite: II. Air (@"                   => "mark conductor part"
  "Suite: II. Air (Lent (bis), @, vif)" => "part"
}
