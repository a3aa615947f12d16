// Splits a date's text into numbers, words and marks.
import unicode

// `start` and `end` are byte offsets in the text.
pub data Token { text: Str, start: Size, end: Size, kind: Kind }

pub type Kind = number | word | mark

// The characters for year, month and day are marks, since no space parts them from the next word.
fn kind_of(c: Char) -> Kind? {
  if c.is_space() { return none }
  if c is '0'..='9' { return :number }
  if c is '年' | '月' | '日' { return :mark }
  if unicode.is_letter(c) { :word } else { :mark }
}

pub fn split(text: Str) -> List<Token> {
  var tokens = List<Token>()
  for (at, c) in unicode.char_indices(text) {
    kind = kind_of(c) else continue
    var start = at
    if kind != :mark and tokens.last() is some(last) and last.kind == kind and last.end == at {
      start = last.start
      _ = tokens.pop()
    }

    end = at + c.utf8_size()
    tokens.push(Token { text: text[start..end], start, end, kind })
  }

  tokens
}

// Returns the token's value, if it's a number with that many digits.
pub fn Token.number(self, min_digits: Int, max_digits: Int) -> Int? {
  if not (min_digits <= @text.size <= max_digits) { return none }
  if @kind == :number { @text.to_int() } else { none }
}

expect split("3. März 10h15").map(token => token.text) == ["3", ".", "März", "10", "h", "15"]
expect split("3日周二 (+1)").map(token => token.text) == ["3", "日", "周二", "(", "+", "1", ")"]
