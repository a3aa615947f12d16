// Turns an HTML email into the plain text that a mail program would send in its place.
import html { Tag }
import unicode
import ./elements { OpenElements, is_block }
import ./lines { is_invisible }

pub fn convert(page: Str) -> List<Text> {
  var writer = Writer {}, tokens = html.tokenizer(page), read_to = 0, token_start = 0
  var open = OpenElements.new()
  while tokens.next() is some(token) {
    match token {
      :start(tag) => {
        open.start(tag)
        writer.follow(edit open)
        writer.open(tag)
        if is_address(tag.name) { writer.add(page[token_start..tokens.position]) }
        if html.is_void(tag.name) or (tag.foreign and tag.is_self_closing) { open.end(tag.name) }
      }
      :end(name) => {
        writer.close(name)
        open.end(name)
      }
      :text(text) => if not writer.is_hidden { writer.add(text) }
      :comment(_) => if is_open_comment(page[read_to..tokens.position]) { break }
    }

    writer.follow(edit open)
    token_start = tokens.position
    if not writer.is_hidden { read_to = tokens.position }
  }

  // A tag, a comment or a style that's never closed would hide the rest, so that's shown as it is.
  writer.add(page[read_to..])
  writer.end_link()
  writer.end_line()
  writer.lines
}

// Some programs forget to escape the brackets in "Ann <ann@lee.example>" or "<https://x.example>",
// which then look like a tag with this name.
fn is_address(name: Str) -> Bool {
  name.has('@') or ["http:", "https:", "tel:", "www."].any(start => name.starts_with(start))
}

fn is_open_comment(markup: Str) -> Bool {
  markup.starts_with("<!--") and not markup.ends_with("-->") and not markup.ends_with("--!>")
}

type Writer {
  lines: List<Text> = [],
  line: Text = "",
  quote_depth: Size = 0,
  is_hidden: Bool = false,
  is_preformatted: Bool = false,
  is_spaced_paragraph: Bool = false,
  is_after_text: Bool = false,      // the last of `lines` has more than quote marks
  link: Text? = none,               // the address of the link that's open
  struck: List<(Size, Size)> = [],  // where each strike in `line` starts and ends
  struck_from: Size? = none,        // the start of one that hasn't ended
  has_cell_wrapped: Bool = false,   // a line has ended since the last cell began
  height: Size = 0,                 // how many times the text is raised
  last_height: Size = 0,            // that of the last character
}

// Deeper quotes get no more marks, or a small page could grow into gigabytes of them.
const max_quote_marks = 200

// Takes on what the open elements do to the text that follows.
fn Writer.follow(edit self, edit open: OpenElements) {
  @set_struck(open.is_struck())
  @height = open.height()
  if open.take_block_edge() { @end_line() }
}

fn Writer.open(edit self, tag: Tag) {
  @is_hidden = false
  match tag.name {
    "script" | "style" | "title" => @is_hidden = not tag.is_self_closing
    "br" => @break_line()
    "td" | "th" => {
      // Beside the last of several lines, a cell would read as the rest of that line.
      if @has_cell_wrapped { @end_line() } else { @add(" ") }
      @has_cell_wrapped = false
    }
    "img" => @add(tag.get("alt") else "")
    "a" => {
      @end_link()
      @link = tag.get("href")
    }
    "hr" => {
      @end_line()

      // A rule isn't text, so it's never struck out.
      @set_struck(false)
      @add("__________")
      @end_line()
    }
    "p" => {
      // Outlook makes every line a paragraph, with no space around it.
      @is_spaced_paragraph = not (tag.get("class") else "").contains("Mso")
      @end_paragraph()
    }
    "pre" => {
      @end_line()
      @is_preformatted = true
    }
    "blockquote" => {
      @end_line()
      @quote_depth += 1
    }
    else => if is_block(tag.name) { @end_line() }
  }
}

fn Writer.close(edit self, name: Str) {
  // Hidden text has no tags in it, so any tag ends it. In SVG that may be the picture's own.
  @is_hidden = false
  match name {
    "br" => @break_line()
    "p" => @end_paragraph()
    "a" => @end_link()
    "table" => {
      @end_line()
      @has_cell_wrapped = true  // This is for the cell that the table is in.
    }
    "pre" => {
      @end_line()
      @is_preformatted = false
    }
    "blockquote" => {
      @end_line()
      if @quote_depth > 0 { @quote_depth -= 1 }
    }
    else => if is_block(name) { @end_line() }
  }
}

fn Writer.end_link(edit self) {
  address = @link.take() else return
  if address.lower_ascii().starts_with("http") and not @line.ends_with(address.trim_suffix("/")) {
    @add(" <{address}>")
  }
}

fn Writer.add(edit self, text: Str) {
  for c in text.chars {
    if @is_preformatted and c == '\n' {
      @break_line()
    } else if @is_preformatted or not (c is ' ' | '\t' | '\r' | '\n') {
      if @height != @last_height and unicode.is_digit(c) and ends_with_digit(@line) {
        @line.add("^")
      }

      @last_height = @height
      @line.push_char(c)
    } else if not @line.is_empty() and not @line.ends_with(" ") {
      @line.add(" ")
    }
  }
}

fn ends_with_digit(text: Str) -> Bool {
  text.last_bytes(4).char_list() is [.., last] and unicode.is_digit(last)
}

fn Writer.set_struck(edit self, is_struck: Bool) {
  if is_struck {
    @struck_from = @struck_from else @line.size
  } else if @struck_from.take() is some(start) {
    @struck.push((start, @line.size))
  }
}

// Quote marks stay at the start of the line, where they say whose text it is.
fn with_strikes_marked(line: Str, struck: [(Size, Size)]) -> Text {
  (quote_marks, _) = unicode.split_prefix_where(line, c => c == '>' or is_invisible(c))
  var marked = "{quote_marks}", done = quote_marks.size
  for (start, end) in struck {
    if end <= done { continue }
    (_, rest) = unicode.split_prefix_where(line[max(start, done)..end], is_invisible)
    (text, after) = unicode.split_suffix_where(rest, is_invisible)
    if text.is_empty() { continue }
    marked.add("{line[done..end - rest.size]}[struck out: {text}]")
    done = end - after.size
  }

  marked + line[done..]
}

fn Writer.break_line(edit self) {
  is_struck = @struck_from is not none
  @set_struck(false)
  text = with_strikes_marked(@line, @struck)
  @lines.push("> ".repeat(min(@quote_depth, max_quote_marks)) + text.trim_end())
  @is_after_text = not @line.trim_end().bytes.all(byte => byte is '>' | ' ')
  @has_cell_wrapped = true
  @line.clear()
  @struck.clear()
  @set_struck(is_struck)
}

fn Writer.end_line(edit self) {
  if not @line.is_empty() { @break_line() }
}

fn Writer.end_paragraph(edit self) {
  @end_line()
  if @is_spaced_paragraph and @is_after_text { @break_line() }
}
