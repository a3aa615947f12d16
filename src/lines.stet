// A line of an email, with its quote marks told apart from its text.
import unicode

// `depth` counts the > marks at the start of `raw`, and `text` is what follows them, trimmed.
pub data Line { raw: Str, depth: Size, text: Str }

pub fn Line.new(raw: Str) -> Line {
  var depth: Size = 0, text = trim(raw)
  while text.strip_prefix(">") is some(rest) {
    depth += 1
    text = rest.trim_start()
  }

  Line { raw, depth, text: trim(text) }
}

pub fn is_invisible(c: Char) -> Bool { c.is_space() or unicode.is_default_ignorable(c) }

fn trim(text: Str) -> Str { unicode.trim_where(text, is_invisible) }

pub fn Line.is_blank(self) -> Bool { @text.is_empty() }

// Returns the line without its first `depth` quote marks, keeping its own indentation.
pub fn Line.unquoted(self, depth: Int) -> Str {
  var rest = @raw
  for _ in 0..min(depth, @depth) {
    (_, some(after)) = rest.cut('>') else panic("the line has as many marks as its depth")
    rest = after.trim_prefix(" ")
  }

  rest.trim_end()
}

// Returns the index of the first line from `start` on that isn't blank.
pub fn skip_blanks(lines: [Line], start: Size) -> Size {
  start + (lines[start..].find_where(line => not line.is_blank()) else lines.size - start)
}

// Returns how deeply the first such line is quoted, or 0 if there's none.
pub fn next_depth(lines: [Line], start: Size) -> Size {
  lines.get(skip_blanks(lines, start))?.depth else 0
}

test "quote marks may have spaces among them" {
  line = Line(" >> >   a > b ")
  expect line.depth == 3 and line.text == "a > b"
  expect line.unquoted(3) == "  a > b"
  expect line.unquoted(2) == ">   a > b"
  expect Line("> \u{a0}\u{200b}").is_blank()
}

test "unquoting takes off nothing but marks and spaces" (marks: List<Bool>, depth: u8) {
  lead = marks.map(is_mark => if is_mark { ">" } else { " " }).join("")
  rest = Line("{lead}a > b").unquoted(depth)
  expect rest.ends_with("a > b") and "{lead}a > b".ends_with(rest)
  expect rest.count(">") == max(lead.count(">") - depth, 0) + 1
}
