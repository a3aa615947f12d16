// Turns an HTML email into the plain text that a mail program would send in its place.
import html { Tag }

pub fn convert(page: Str) -> List<Text> {
  var writer = Writer {}, tokens = html.tokenizer(page), read_to = 0, token_start = 0
  while tokens.next() is some(token) {
    match token {
      :start(tag) => {
        writer.open(tag)
        if is_address(tag.name) { writer.add(page[token_start..tokens.position]) }
      }
      :end(name) => writer.close(name)
      :text(text) => if not writer.is_hidden { writer.add(text) }
      :comment(_) => if is_open_comment(page[read_to..tokens.position]) { break }
    }

    token_start = tokens.position
    if not writer.is_hidden { read_to = tokens.position }
  }

  // A tag, a comment or a style that's never closed would hide the rest, so that's shown as it is.
  writer.add(page[read_to..])
  writer.end_link()
  writer.end_line()
  writer.lines
}

// Some programs forget to escape the brackets in "Ann <ann@lee.example>" or "<https://x.example>",
// which then look like a tag with this name.
fn is_address(name: Str) -> Bool {
  name.has('@') or ["http:", "https:", "tel:", "www."].any(start => name.starts_with(start))
}

fn is_open_comment(markup: Str) -> Bool {
  markup.starts_with("<!--") and not markup.ends_with("-->") and not markup.ends_with("--!>")
}

type Writer {
  lines: List<Text> = [],
  line: Text = "",
  quote_depth: Size = 0,
  is_hidden: Bool = false,
  is_preformatted: Bool = false,
  is_spaced_paragraph: Bool = false,
  is_after_text: Bool = false,  // the last of `lines` has more than quote marks
  link: Text? = none,           // the address of the link that's open
}

// Deeper quotes get no more marks, or a small page could grow into gigabytes of them.
const max_quote_marks = 200

table is_block(name: Str) -> Bool {
  "div" or "tr" or "li" or "dt" or "dd" or "table" or "ul" or "ol" or "address" => true
  "h1" or "h2" or "h3" or "h4" or "h5" or "h6" or "section" or "header" or "footer" => true
  "article" or "aside" or "main" or "nav" or "center" or "caption" or "figure" or "option" => true
  else => false
}

fn Writer.open(edit self, tag: Tag) {
  @is_hidden = false
  match tag.name {
    "script" | "style" | "title" => @is_hidden = not tag.is_self_closing
    "br" => @break_line()
    "td" | "th" => @add(" ")
    "img" => @add(tag.get("alt") else "")
    "a" => {
      @end_link()
      @link = tag.get("href")
    }
    "hr" => {
      @end_line()
      @add("__________")
      @end_line()
    }
    "p" => {
      // Outlook makes every line a paragraph, with no space around it.
      @is_spaced_paragraph = not (tag.get("class") else "").contains("Mso")
      @end_paragraph()
    }
    "pre" => {
      @end_line()
      @is_preformatted = true
    }
    "blockquote" => {
      @end_line()
      @quote_depth += 1
    }
    else => if is_block(tag.name) { @end_line() }
  }
}

fn Writer.close(edit self, name: Str) {
  // Hidden text has no tags in it, so any tag ends it. In SVG that may be the picture's own.
  @is_hidden = false
  match name {
    "p" => @end_paragraph()
    "a" => @end_link()
    "pre" => {
      @end_line()
      @is_preformatted = false
    }
    "blockquote" => {
      @end_line()
      if @quote_depth > 0 { @quote_depth -= 1 }
    }
    else => if is_block(name) { @end_line() }
  }
}

fn Writer.end_link(edit self) {
  address = @link.take() else return
  if address.lower_ascii().starts_with("http") and not @line.ends_with(address.trim_suffix("/")) {
    @add(" <{address}>")
  }
}

fn Writer.add(edit self, text: Str) {
  for c in text.chars {
    if @is_preformatted and c == '\n' {
      @break_line()
    } else if @is_preformatted or not (c is ' ' | '\t' | '\r' | '\n') {
      @line.push_char(c)
    } else if not @line.is_empty() and not @line.ends_with(" ") {
      @line.add(" ")
    }
  }
}

fn Writer.break_line(edit self) {
  @lines.push("> ".repeat(min(@quote_depth, max_quote_marks)) + @line.trim_end())
  @is_after_text = not @line.trim_end().bytes.all(byte => byte is '>' | ' ')
  @line.clear()
}

fn Writer.end_line(edit self) {
  if not @line.is_empty() { @break_line() }
}

fn Writer.end_paragraph(edit self) {
  @end_line()
  if @is_spaced_paragraph and @is_after_text { @break_line() }
}
