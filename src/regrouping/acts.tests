// An act implies the acts before it.
import ../fixtures { album, symphony, verdicts }

test "two arias from the later acts aren't the whole opera" {
  arias = album("A", "P", ["Tosca: Act II: Vissi d'arte", "Tosca: Act III: E lucevan le stelle"])
  expect verdicts(arias) == ["lacks act or part I"]
}

test "however its tracks are marked, an opera is complete exactly when it skips no act" {
  acts = (each(1..16)).to_radix(2, 4)
  heard = [1, 2, 3, 4].filter(act => acts[act - 1] == '1')
  noun = each("Act", "Acte", "Part")
  style = each("named", "numbers run on", "numbers start again")
  var movements = List<Text>()
  if style == "named" and each(true, false) { movements.push("Overture") }
  var count = 0
  for act in heard {
    if style == "numbers start again" { count = 0 }
    for name in ["Air", "Duet"] {
      count += 1
      movements.push("{noun} {act}: {if style == "named" { "" } else { "{count}. " }}{name}")
    }
  }

  expect verdicts(symphony("A", "P", movements.join("|"))).has("complete")
    == (heard.last() == heard.size)
}

test "an act that no title names is only missing if no other track could be it" {
  aria = symphony("B", "Q", "Act III: 3. Air")
  expect verdicts(symphony("A", "P", "1. | 2. | 3.") + aria) == ["complete", "lacks I, II"]
  expect verdicts(symphony("A", "P", "Overture | Air | Act II: Duet")) == ["complete"]
  expect verdicts(album("A", "P", ["Lohengrin: Act III: Prelude"])) == ["complete"]
  book = ["Préludes, L. 123, Livre II: Brouillards", "Préludes, L. 123, Livre II: Ondine"]
  expect verdicts(album("A", "P", book)) == ["complete"]
}
