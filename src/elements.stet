// Follows which elements of a page are open, to tell whether the text in them is struck out, raised
// or on lines of its own.
import html { Tag }
import html/appearance

pub table is_block(name: Str) -> Bool {
  "div" or "tr" or "li" or "dt" or "dd" or "table" or "ul" or "ol" or "address" => true
  "h1" or "h2" or "h3" or "h4" or "h5" or "h6" or "section" or "header" or "footer" => true
  "article" or "aside" or "main" or "nav" or "center" or "caption" or "figure" or "option" => true
  "fieldset" or "legend" or "summary" or "details" or "form" or "figcaption" or "dl" => true
  "dialog" or "hgroup" or "menu" => true
  else                           => false
}

// `is_struck` says that it, or an element around it, strikes its text out. `strikes_outside` is the
// count of open strikes at its start.
type Element { name: Text, is_struck: Bool, is_styled_block: Bool, strikes_outside: Size }

pub type OpenElements {
  stack: List<Element> = [],                 // from the outermost in
  positions: Map<Text, List<Size>> = Map(),  // where each name is in the stack
  // The stack leaves out the open strikes. This says of each whether it's styled as a block.
  strikes: List<Bool> = [],
  is_at_block_edge: Bool = false,
}

pub fn OpenElements.new() -> OpenElements { OpenElements {} }

// A browser carries these on past the end of the element that they're in, unless that's a cell.
fn is_strike(name: Str) -> Bool { name is "s" | "strike" }

pub fn OpenElements.is_struck(self) -> Bool {
  @strikes.size > 0 or @stack.last()?.is_struck == true
}

// Counts the `sup` elements that are open.
pub fn OpenElements.height(self) -> Size { @positions.get("sup")?.size else 0 }

// Returns whether an element that's styled as a block has started or ended since the last call.
pub fn OpenElements.take_block_edge(edit self) -> Bool { replace(edit @is_at_block_edge, false) }

pub fn OpenElements.start(edit self, tag: Tag) {
  style = tag.get("style").map(own => appearance.read_style(own, none))

  // A line break ends just one line, however it's styled.
  is_styled_block = style?.is_block == true and tag.name != "br"
  if is_styled_block { @is_at_block_edge = true }
  if is_strike(tag.name) {
    @strikes.push(is_styled_block)
    return
  }

  // These end the one before them, whose end tag may be left out.
  match tag.name {
    "li" => @end_within(["li"], ["ul", "ol", "table"])
    "dt" | "dd" => @end_within(["dt", "dd"], ["dl", "table"])
    "td" | "th" => @end_within(["td", "th"], ["table"])
    "tr" => @end("tr")
    "thead" | "tbody" | "tfoot" => @end_within(["thead", "tbody", "tfoot"], ["table"])
    else => {}
  }

  if is_block(tag.name) or tag.name is "p" | "pre" | "blockquote" | "hr" { @end("p") }

  is_struck = @stack.last()?.is_struck == true or tag.name == "del" or style?.is_struck == true
  @positions.get_or_insert(tag.name, []).push(@stack.size)
  @stack.push(Element {
    name: tag.name,
    is_struck,
    is_styled_block,
    strikes_outside: @strikes.size,
  })
}

pub fn OpenElements.end(edit self, name: Str) {
  if not is_strike(name) {
    @end_within([name], ["table"])
  } else if @strikes.pop() == true {
    @is_at_block_edge = true
  }
}

// Ends the innermost element with one of the `names`, and all that's open inside it. It doesn't
// look beyond an element that's one of the `bounds`.
fn OpenElements.end_within(edit self, names: [Str], bounds: [Str]) {
  at = @innermost(names) else return
  if @innermost(bounds) is some(bound) and bound > at { return }

  while @stack.size > at and @stack.pop() is some(element) {
    _ = @positions.get_or_insert(element.name, []).pop()
    if element.is_styled_block { @is_at_block_edge = true }
    if element.name is "td" | "th" { @strikes.truncate(element.strikes_outside) }
  }
}

fn OpenElements.innermost(self, names: [Str]) -> Size? {
  names.filter_map(name => (try @positions.get(name)).last()).max()
}
