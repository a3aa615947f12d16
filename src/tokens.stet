// Splits a date's text into numbers, words and marks.
import unicode

// `start` and `end` are byte offsets in the text. `is_joined` says that the token follows another
// with no space between.
pub data Token { text: Str, start: Size, end: Size, kind: Kind, is_joined: Bool }

pub type Kind = number | word | mark

// The characters for year, month and day are marks, since no space parts them from the next word.
fn kind_of(c: Char) -> Kind {
  if c is '0'..='9' { return :number }
  if c is '年' | '月' | '日' { return :mark }
  if unicode.is_letter(c) { :word } else { :mark }
}

pub fn split(text: Str) -> List<Token> {
  var tokens = List<Token>(), is_joined = false
  for (at, c) in unicode.char_indices(text) {
    if c.is_space() { is_joined = false }

    // Windows puts invisible marks of direction between the parts of a date.
    if c.is_space() or unicode.is_default_ignorable(c) { continue }

    kind = kind_of(c)
    var start = at
    if kind != :mark and tokens.last() is some(last) and last.kind == kind and last.end == at {
      start = last.start
      is_joined = last.is_joined
      _ = tokens.pop()
    }

    end = at + c.utf8_size()
    tokens.push(Token { text: text[start..end], start, end, kind, is_joined })
    is_joined = true
  }

  tokens
}

// Returns the token's value, if it's a number with that many digits.
pub fn Token.number(self, min_digits: Int, max_digits: Int) -> Int? {
  if not (min_digits <= @text.size <= max_digits) { return none }
  if @kind == :number { @text.to_int() } else { none }
}

expect split("3. März 10h15").map(token => token.text) == ["3", ".", "März", "10", "h", "15"]
expect split("3日周二 (+1)").map(token => token.text) == ["3", "日", "周二", "(", "+", "1", ")"]
