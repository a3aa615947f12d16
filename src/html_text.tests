import unicode

test "blocks and breaks make lines, and other whitespace doesn't" {
  expect convert("<style>p\{}</style><div>a\n  <b>b</b> &amp;<br><br>c</div><p>d</p><p>e")
    == ["a b &", "", "c", "", "d", "", "e"]
  expect convert("<p class=MsoNormal>a</p><p class=MsoNormal>b</p>") == ["a", "b"]
  expect convert("<table><tr><td>LH1</td><td>9:00</td><tr><td>LH2</table>") == ["LH1 9:00", "LH2"]
  expect convert("<pre>a  b\nc</pre>") == ["a  b", "c"]
}

test "a blockquote becomes quote marks" {
  expect convert("a<blockquote>b<blockquote>c</blockquote></blockquote></blockquote>d")
    == ["a", "> b", "> > c", "d"]
}

test "a web link keeps its address" {
  expect convert(`<a href="https://x.example/1">Rebook</a> <a href="mailto:a@x">a@x</a>`)
    == ["Rebook <https://x.example/1> a@x"]
  expect convert(`<a href="https://x.example/">https://x.example</a>`) == ["https://x.example"]
}

test "what's never closed hides nothing" {
  opener = each("<title>", "<style>", "<script>", "<!-- ", `<a href="`, "<img alt='")
  expect convert("a<br>{opener}b<p>Flight cancelled</p>")
    == ["a", "{opener}b<p>Flight cancelled</p>"]
  expect convert("<svg><{each("title", "style")}>icon</svg><p>Flight cancelled")
    == ["Flight cancelled"]
  expect convert(`<a href="HTTP://x/1">a <a href="http://x/2">b`)
    == ["a <HTTP://x/1>b <http://x/2>"]
}

test "an address is kept even if its brackets aren't escaped" {
  expect convert("From: Ann <ann@lee.example><br>Hi") == ["From: Ann <ann@lee.example>", "Hi"]
}

// Markup that has no text of its own to show.
table Markup    | text: Str {
  paragraph     | "<p>"
  paragraph_end | "</p>"
  outlook       | "<p class=MsoNormal>"
  line_break    | "<br>"
  block         | "<div>"
  block_end     | "</div>"
  cell          | "<table><tr><td>"
  table_end     | "</table>"
  quote         | "<blockquote>"
  quote_end     | "</blockquote>"
  pre           | "<pre>"
  pre_end       | "</pre>"
  bold          | "<b>"
  link_end      | "</a>"
  rule          | "<hr>"
  new_line      | "\r\n"
  doctype       | "<!DOCTYPE html>"
  comment       | "<!-- hidden -->"
  conditional   | "<!--[if mso]>hidden<![endif]-->"
  style         | "<style>hidden</style>"
  script        | "<script>hidden</script>"
  title         | "<title>hidden</title>"
  icon          | "<svg><title>hidden</svg>"
}

// The ways that a word can be in a page.
table Wording   | before: Str           | after: Str {
  text          | ""                    | ""
  escaped       | "&lt;"                | "&gt;"
  after_bracket | "< "                  | ""
  image         | `<img alt="`          | `">`
  link          | `<a href="https://x/` | `">`
  field         | "<textarea>"          | "</textarea>"
  no_script     | "<noscript>"          | "</noscript>"
}

test "every word is kept once, whatever is around it" (drawn: List<(List<Markup>, Wording)>) {
  var page = ""
  for at, (markup, wording) in drawn {
    page.add("{markup.map(each => each.text).join("")}{wording.before}w{at}é{wording.after}")
  }

  text = convert(page).join("\n")
  expect not text.contains("hidden")
  for at in 0..drawn.size { expect text.count("w{at}é") == 1 }

  // A link's address comes where the link ends, but all else is in order.
  var rest = text[..]
  for at, (_, wording) in drawn {
    if wording == :link { continue }
    (_, after) = rest.cut_text("w{at}é")
    expect after is not none
    rest = after else ""
  }
}

test "a page that's cut off anywhere keeps the words up to there" {
  page = `<style>a</style>ONE<!-- b --><p class="c">TWO&amp;<a href="http://d">THREE</a>`
  head = page[..each(0..=page.size)]
  text = convert(head).join("\n")
  expect ["ONE", "TWO", "THREE"].all(word => text.count(word) == head.count(word))
}

test "a link is kept even if its brackets aren't escaped" {
  expect convert("Rebook at <https://x.example/Re?id=1> now")
    == ["Rebook at <https://x.example/Re?id=1> now"]
}

test "any address in brackets is kept as it's written, and no tag is" {
  address =
    each("Ann@Lee.example", "mailto:a@x", "http://x", "HTTPS://x/A/", "tel:+4412", "www.x.example")
  markup = each(Markup.all).text
  expect convert("<o:p>{markup}<{address}></o:p><v:shape id=a>").join("").contains("<{address}>")
  expect convert("<o:p></o:p><st1:place w:st=on><a href=\"tel:1\" title=a@x>").is_empty()
}

// An element that may be around some words.
table Wrapper | start: Str                    | end: Str                             | strikes: Bool = false {
  s           | "<s>"                         | "</s>"                               | true
  strike      | "<STRIKE>"                    | "</STRIKE>"                          | true
  del         | "<del>"                       | "</del>"                             | true
  struck_span | `<span style="color:red;text-decoration:line-through">` | "</span>"  | true
  struck_font | `<font style="TEXT-DECORATION: underline LINE-THROUGH">` | "</font>" | true
  struck_div  | `<div style="text-decoration-line:line-through">` | "</div>"         | true
  struck_row  | `<table><tr style="text-decoration:line-through"><td>` | "</table>"  | true
  struck_item | `<ul><li style="text-decoration:line-through">` | "</ul>"            | true
  span        | `<span class="line-through">` | "</span>"
  plain_span  | `<span style="text-decoration:none;text-line-through:none">` | "</span>"
  div         | "<div>"                       | "</div>"
  cell        | "<table><tr><td>"             | "</td></tr></table>"
  item        | "<ul><li>"                    | "</li></ul>"
  quote       | "<blockquote>"                | "</blockquote>"
}

// What may come between two words, and neither strikes them out nor ends that.
table Filler | text: Str {
  space      | " "
  hard_space | "&nbsp;"
  line_break | "<br>"
  rule       | "<hr>"
  picture    | `<img style="text-decoration:line-through">`
  stray_end  | "</i>"
}

type Step = open(Wrapper) | close | word | fill(Filler)

// Returns each word of the lines, and whether it's in a mark. A mark has to end on its own line,
// and to have words and no other mark in it.
fn marked_words(lines: [Text]) -> List<(Text, Bool)> {
  var found = List<(Text, Bool)>()
  for line in lines {
    var is_marked = false, count = 0
    for word in unicode.words(line.replace("[struck out: ", " [ ").replace("]", " ] ")) {
      if word is "[" | "]" {
        expect is_marked == (word == "]") and (word == "[" or count > 0)
        is_marked = not is_marked
        count = 0
      } else if word.starts_with("w") {
        found.push((word, is_marked))
        count += 1
      }
    }

    expect not is_marked
  }

  found
}

test "a word is marked just when an element around it strikes it out" (steps: List<Step>) {
  var page = "", open = List<Wrapper>(), expected = List<(Text, Bool)>()
  for at, step in steps {
    match step {
      :open(wrapper) => {
        page.add(wrapper.start)
        open.push(wrapper)
      }
      :close => if open.pop() is some(wrapper) { page.add(wrapper.end) }
      :word => {
        page.add(" w{at} ")
        expected.push(("w{at}", open.any(wrapper => wrapper.strikes)))
      }
      :fill(filler) => page.add(filler.text)
    }
  }

  expect marked_words(convert(page)) == expected
}

test "a strike ends where a browser ends it, even with no end tag" {
  page = each(
    "<p STRUCK>w1<p>w2",
    "<p STRUCK>w1<div>w2",
    "<ul><li STRUCK>w1<li>w2",
    "<ul><li STRUCK><ol><li>w1</ol><li>w2",
    "<dl><dt STRUCK>w1<dd>w2",
    "<table><tr><td STRUCK>w1<th>w2",
    "<table><tr STRUCK><td><table><tr><td>w1</table><tr><td>w2",
    "<table><tr><td><s>w1</td><td>w2",
    "<table><thead STRUCK><tr><td>w1<tbody><tr><td>w2",
    "<table><tr><td><s>w1<td>w2",
    "<div STRUCK><table><tr><td></div>w1</table></div>w2",
    "<div><span STRUCK>w1</div>w2",
    "<div><del>w1</div>w2",
    "<p><s></p><p>w1</s> w2",
    "<b><s></b>w1</s> w2",
    "</s><s>w1</s></s> w2",
    `<img STRUCK alt="w1"> w2`,
    "<svg><text STRUCK>w1</text><path STRUCK /></svg> w2",
  )
  expect marked_words(convert(page.replace("STRUCK", `style="text-decoration:line-through"`)))
    == [("w1", true), ("w2", false)]
}

test "a mark holds the struck text, and not the spaces or quote marks around it" {
  expect convert("at<s> 10:15 </s>14:40<s>&nbsp;</s>.") == ["at [struck out: 10:15] 14:40\u{a0}."]
  expect convert("<s>a<del>b</del></s> <s>c</s>") == ["[struck out: ab] [struck out: c]"]
  expect convert("<pre><s>&gt; a\n&gt;\n  b</s></pre>")
    == ["> [struck out: a]", ">", "  [struck out: b]"]
  expect convert("a <s>&gt; b</s>") == ["a [struck out: > b]"]
}

test "a link that's struck out has its address once" {
  expect convert(`<a href="http://x" style="text-decoration:line-through">Pay</a> now`)
    == ["[struck out: Pay <http://x>] now"]
  expect convert(`<a href="http://x"><s>http://x</s></a>`) == ["[struck out: http://x]"]
}

// An element around some digits, and how a browser sets them off from those around it.
table Layout | start: Str                            | end: Str         | is_block: Bool = false {
  bold       | "<b>"                                 | "</b>"
  inline_box | `<span style="display:inline-block">` | "</span>"
  classed    | `<span class="display:block">`        | "</span>"
  raised     | "<SUP>"                               | "</sup>"
  div        | "<div>"                               | "</div>"         | true
  fieldset   | "<fieldset>"                          | "</fieldset>"    | true
  legend     | "<legend>"                            | "</legend>"      | true
  summary    | "<summary>"                           | "</summary>"     | true
  details    | "<details>"                           | "</details>"     | true
  form       | "<form>"                              | "</form>"        | true
  figcaption | "<figcaption>"                        | "</figcaption>"  | true
  styled     | `<span style="display:block">`        | "</span>"        | true
  shouted    | `<a style="top:0; DISPLAY : Block !important">` | "</a>" | true
  unclosed   | `<i><u style="display:block">`        | "</i>"           | true
}

type Move = open(Layout) | close | digit | line_break(is_end_tag: Bool)

test "two digits touch just when they do in a browser" (moves: List<Move>) {
  var page = "", open = List<Layout>(), expected = "", is_new_line = false, last_height = 0
  for at, move in moves {
    match move {
      :open(layout) => {
        page.add(layout.start)
        open.push(layout)
        if layout.is_block { is_new_line = true }
      }
      :close => if open.pop() is some(layout) {
        page.add(layout.end)
        if layout.is_block { is_new_line = true }
      }
      :line_break(is_end_tag) => {
        page.add(if is_end_tag { "</br>" } else { "<br>" })
        is_new_line = true
      }
      :digit => {
        height = open.count(layout => layout == :raised)
        if not expected.is_empty() {
          expected.add(if is_new_line { "/" } else if height != last_height { "^" } else { "" })
        }

        page.add("{at % 10}")
        expected.add("{at % 10}")
        (is_new_line, last_height) = (false, height)
      }
    }
  }

  expect convert(page).filter(line => line != "").join("/") == expected
}

test "a cell goes on from the one before it just when that has one line" (
  rows: List<List<(Bool, Bool)>>,
  has_end_tags: Bool,
) {
  var page = "<table>", expected = List<Text>()
  for row in rows {
    page.add("<tr>")
    var goes_on = false
    for (has_two_lines, is_heading) in row {
      name = if is_heading { "th" } else { "td" }
      page.add("<{name}>a{if has_two_lines { "<br>b" } else { "" }}")
      if has_end_tags { page.add("</{name}>\n") }
      if goes_on { expected[expected.size - 1].add(" a") } else { expected.push("a") }
      if has_two_lines { expected.push("b") }
      goes_on = not has_two_lines
    }
  }

  expect convert(page) == expected
}

test "a cell has several lines by any means" {
  inner = each("<div>a</div>", "a</br>", "<table><tr><td>a<td></table>", "<pre>a\n</pre>")
  expect convert("<table><tr><td>{inner}b<td>c<td>d</table>") == ["a", "b", "c d"]
}

test "an element that's styled as a block adds no blank line, whatever its kind" {
  block = `style="display:block"`
  expect convert("a<img alt=b {block}>c<br {block}>d</br></br>e") == ["a", "b", "c", "d", "", "e"]
  expect convert("a<s {block}>b</s>c") == ["a", "[struck out: b]", "c"]
  expect convert("a<a href=http://x {block}>b</a>c") == ["a", "b <http://x>", "c"]
  expect convert("<table><tr><td>a<td {block}>b<td>c</table>") == ["a", "b", "c"]
}

test "only a sup between two digits gets a mark" {
  expect convert("5<sup>th</sup> m<sup>2</sup> 1 <sup>2</sup> 3<sup> 4</sup> 5<sup></sup>6")
    == ["5th m2 1 2 3 4 56"]
}
