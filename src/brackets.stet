// Finds what a title or a credit has in brackets, whether they're round or square.
//
// Four things are read from brackets, and they differ in which ones count:
//
// | What's read | Found by | Bracket at the very start | Bracket never closed | After an inner pair |
// | a remark    | asides   | no                        | no                   | no                  |
// | a mark      | asides   | no                        | yes                  | no                  |
// | a conductor | asides   | yes                       | yes                  | no                  |
// | a part      | inside   | no                        | yes                  | yes                 |
//
// The first two differences are meant. Remarks and marks are cut out of a title, so one at its
// start could leave nothing, while "(dir. Davis)" may be a whole credit. A part's brackets have to
// open after its numeral. An export may cut a long cell short, but a remark is cut out along with
// both of its brackets. No rule calls for the third difference, though answers depend on it.
import ./tokens { Tokens }

// The tokens after the bracket at `open`, up to `end`, where there's another bracket or the text
// ends. It's closed if that's a closing bracket.
pub data Aside { open: Int, end: Int, is_closed: Bool }

// In "(a (b) c)", they're a and b.
pub fn asides(text: Tokens) -> List<Aside> {
  var found = List<Aside>(), last_open: Int? = none
  for at, token in text.items {
    if token.text is not ("(" | ")") { continue }
    is_closed = token.text == ")"
    if last_open is some(open) { found.push(Aside { open, end: at, is_closed }) }
    last_open = if is_closed { none } else { at }
  }

  if last_open is some(open) {
    found.push(Aside { open, end: text.size(), is_closed: false })
  }

  found
}

// The positions of the tokens in brackets that open at `start` or later. In "(a (b) c)", those
// include a, b and c.
pub fn inside(text: Tokens, start: Int) -> List<Int> {
  var found = List<Int>(), depth = 0
  for at in start..text.size() {
    if text.text(at) == "(" { depth += 1 }
    if text.text(at) == ")" and depth > 0 { depth -= 1 }
    if depth > 0 { found.push(at) }
  }

  found
}
