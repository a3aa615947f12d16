test "blocks and breaks make lines, and other whitespace doesn't" {
  expect convert("<style>p\{}</style><div>a\n  <b>b</b> &amp;<br><br>c</div><p>d</p><p>e")
    == ["a b &", "", "c", "", "d", "", "e"]
  expect convert("<p class=MsoNormal>a</p><p class=MsoNormal>b</p>") == ["a", "b"]
  expect convert("<table><tr><td>LH1</td><td>9:00</td><tr><td>LH2</table>") == ["LH1 9:00", "LH2"]
  expect convert("<pre>a  b\nc</pre>") == ["a  b", "c"]
}

test "a blockquote becomes quote marks" {
  expect convert("a<blockquote>b<blockquote>c</blockquote></blockquote></blockquote>d")
    == ["a", "> b", "> > c", "d"]
}

test "a web link keeps its address" {
  expect convert(`<a href="https://x.example/1">Rebook</a> <a href="mailto:a@x">a@x</a>`)
    == ["Rebook <https://x.example/1> a@x"]
  expect convert(`<a href="https://x.example/">https://x.example</a>`) == ["https://x.example"]
}

test "what's never closed hides nothing" {
  opener = each("<title>", "<style>", "<script>", "<!-- ", `<a href="`, "<img alt='")
  expect convert("a<br>{opener}b<p>Flight cancelled</p>")
    == ["a", "{opener}b<p>Flight cancelled</p>"]
  expect convert("<svg><{each("title", "style")}>icon</svg><p>Flight cancelled")
    == ["Flight cancelled"]
  expect convert(`<a href="HTTP://x/1">a <a href="http://x/2">b`)
    == ["a <HTTP://x/1>b <http://x/2>"]
}

test "an address is kept even if its brackets aren't escaped" {
  expect convert("From: Ann <ann@lee.example><br>Hi") == ["From: Ann <ann@lee.example>", "Hi"]
}

// Markup that has no text of its own to show.
table Markup    | text: Str {
  paragraph     | "<p>"
  paragraph_end | "</p>"
  outlook       | "<p class=MsoNormal>"
  line_break    | "<br>"
  block         | "<div>"
  block_end     | "</div>"
  cell          | "<table><tr><td>"
  table_end     | "</table>"
  quote         | "<blockquote>"
  quote_end     | "</blockquote>"
  pre           | "<pre>"
  pre_end       | "</pre>"
  bold          | "<b>"
  link_end      | "</a>"
  rule          | "<hr>"
  new_line      | "\r\n"
  doctype       | "<!DOCTYPE html>"
  comment       | "<!-- hidden -->"
  conditional   | "<!--[if mso]>hidden<![endif]-->"
  style         | "<style>hidden</style>"
  script        | "<script>hidden</script>"
  title         | "<title>hidden</title>"
  icon          | "<svg><title>hidden</svg>"
}

// The ways that a word can be in a page.
table Wording   | before: Str           | after: Str {
  text          | ""                    | ""
  escaped       | "&lt;"                | "&gt;"
  after_bracket | "< "                  | ""
  image         | `<img alt="`          | `">`
  link          | `<a href="https://x/` | `">`
  field         | "<textarea>"          | "</textarea>"
  no_script     | "<noscript>"          | "</noscript>"
}

test "every word is kept once, whatever is around it" (drawn: List<(List<Markup>, Wording)>) {
  var page = ""
  for at, (markup, wording) in drawn {
    page.add("{markup.map(each => each.text).join("")}{wording.before}w{at}é{wording.after}")
  }

  text = convert(page).join("\n")
  expect not text.contains("hidden")
  for at in 0..drawn.size { expect text.count("w{at}é") == 1 }

  // A link's address comes where the link ends, but all else is in order.
  var rest = text[..]
  for at, (_, wording) in drawn {
    if wording == :link { continue }
    (_, after) = rest.cut_text("w{at}é")
    expect after is not none
    rest = after else ""
  }
}

test "a page that's cut off anywhere keeps the words up to there" {
  page = `<style>a</style>ONE<!-- b --><p class="c">TWO&amp;<a href="http://d">THREE</a>`
  head = page[..each(0..=page.size)]
  text = convert(head).join("\n")
  expect ["ONE", "TWO", "THREE"].all(word => text.count(word) == head.count(word))
}

test "a link is kept even if its brackets aren't escaped" {
  expect convert("Rebook at <https://x.example/Re?id=1> now")
    == ["Rebook at <https://x.example/Re?id=1> now"]
}

test "any address in brackets is kept as it's written, and no tag is" {
  address =
    each("Ann@Lee.example", "mailto:a@x", "http://x", "HTTPS://x/A/", "tel:+4412", "www.x.example")
  markup = each(Markup.all).text
  expect convert("<o:p>{markup}<{address}></o:p><v:shape id=a>").join("").contains("<{address}>")
  expect convert("<o:p></o:p><st1:place w:st=on><a href=\"tel:1\" title=a@x>").is_empty()
}
