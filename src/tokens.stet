// Splits a title into words, numbers and punctuation.
import text_search
import unicode

pub type Kind = word | number | punctuation

pub data Token {
  kind: Kind,
  // In lower case and without accents. Every dash is "-", and every double quote is `"`.
  text: Text,
  is_capitalized: Bool,
  is_after_space: Bool,
  start: Size,  // its byte offset in the title
}

// Asking about a position outside the title is fine, and finds nothing there.
pub type Tokens { pub readonly items: List<Token> }

pub fn Tokens.new(title: Str) -> Tokens {
  var items = List<Token>(), rest = title, is_after_space = true
  while rest.chars.first() is some(first) {
    kind = kind_of(first)
    (written, after) = match kind {
      :word | :number => unicode.split_prefix_where(rest, char => kind_of(char) == kind)
      :punctuation => (rest[..first.utf8_size()], rest[first.utf8_size()..])
    }

    if not first.is_space() {
      text = if kind is :punctuation { plain_punctuation(first) } else { plain_word(written) }
      is_capitalized = unicode.is_upper(first)
      items.push(Token {
        kind,
        text,
        is_capitalized,
        is_after_space,
        start: title.size - rest.size,
      })
    }

    is_after_space = first.is_space()
    rest = after
  }

  Tokens { items }
}

fn kind_of(char: Char) -> Kind {
  if char is '0'..='9' { return :number }
  if char == '°' or unicode.is_letter(char) { :word } else { :punctuation }
}

// The French n° is the same as No.
fn plain_word(word: Str) -> Text { text_search.fold(word).replace("°", "o") }

fn plain_punctuation(char: Char) -> Text {
  match char {
    '‐' | '–' | '—' | '−' => "-"
    '«' | '»' | '“' | '”' | '„' => "\""
    '‘' | '’' => "'"
    '[' => "("
    ']' => ")"
    '♯' => "#"
    else => "{char}"
  }
}

pub fn Tokens.size(self) -> Size { @items.size }

pub fn Tokens.text(self, at: Int) -> Str {
  if @items.get(at) is some(token) { token.text } else { "" }
}

// The words and numbers, without the punctuation.
pub fn Tokens.words(self) -> List<Text> {
  @items.filter(token => token.kind is not :punctuation).map(token => token.text)
}

pub fn Tokens.is_word(self, at: Int) -> Bool { @items.get(at)?.kind == :word }

// Whether the token touches the one before it, as the a of 320a does.
pub fn Tokens.is_attached(self, at: Int) -> Bool { @items.get(at)?.is_after_space == false }

// The position after `at` if that holds `text`, and otherwise `at` itself.
pub fn Tokens.skip(self, at: Int, text: Str) -> Int {
  if @text(at) == text { at + 1 } else { at }
}

pub fn Tokens.arabic(self, at: Int) -> Int? { @text(at).parse_digits(10) }

pub fn Tokens.roman(self, at: Int) -> Int? {
  if @items.get(at)?.is_capitalized == true { parse_roman(@text(at)) } else { none }
}

// Reads "No. 5", "n° 5" or "Nr. 5", and returns the number and the position after it.
pub fn Tokens.ordinal(self, at: Int) -> (Int, Int)? {
  if @text(at) is not ("no" | "nr" | "n" | "num" | "numero" | "number") { return none }
  digits_at = @skip(at + 1, ".")
  (try @arabic(digits_at), digits_at + 1)
}

// Whether this is a colon, or a dash or a slash with spaces around it, as comes before a movement.
pub fn Tokens.is_divider(self, at: Int) -> Bool {
  match @text(at) {
    ":" => true
    "-" | "/" | "|" => not @is_attached(at) and not @is_attached(at + 1)
    else => false
  }
}

const roman_tens = ["", "x", "xx", "xxx", "xl", "l", "lx", "lxx", "lxxx", "xc"]
const roman_units = ["", "i", "ii", "iii", "iv", "v", "vi", "vii", "viii", "ix"]
const numerals: List<Text> = List.filled_by(100, n => "{roman_tens[n / 10]}{roman_units[n % 10]}")

// Reads a numeral in lower case. They stop at 99, since C, D and M are keys and catalogs.
pub fn parse_roman(word: Str) -> Int? {
  if word.is_empty() or word.get(0) is not ('i' | 'v' | 'x' | 'l') { return none }
  numerals.find_where(numeral => numeral == word)
}

// A number that has no numeral here is given in digits.
pub fn format_roman(number: Int) -> Text {
  if 1 <= number < 100 { numerals[number].upper_ascii() } else { "{number}" }
}

test "a title splits into plain tokens" {
  texts = Tokens("Étude n°3 – « Tristesse »").items.map(token => token.text)
  expect texts.join(" ") == `etude no 3 - " tristesse "`
}

expect parse_roman("xliv") == 44 and format_roman(19) == "XIX"
expect parse_roman(each("", "iiii", "il", "vive")) is none
