test "blocks and breaks make lines, and other whitespace doesn't" {
  expect convert("<style>p\{}</style><div>a\n  <b>b</b> &amp;<br><br>c</div><p>d</p><p>e")
    == ["a b &", "", "c", "", "d", "", "e"]
  expect convert("<p class=MsoNormal>a</p><p class=MsoNormal>b</p>") == ["a", "b"]
  expect convert("<table><tr><td>LH1</td><td>9:00</td><tr><td>LH2</table>") == ["LH1 9:00", "LH2"]
  expect convert("<pre>a  b\nc</pre>") == ["a  b", "c"]
}

test "a blockquote becomes quote marks" {
  expect convert("a<blockquote>b<blockquote>c</blockquote></blockquote></blockquote>d")
    == ["a", "> b", "> > c", "d"]
}

test "a web link keeps its address" {
  expect convert(`<a href="https://x.example/1">Rebook</a> <a href="mailto:a@x">a@x</a>`)
    == ["Rebook <https://x.example/1> a@x"]
  expect convert(`<a href="https://x.example/">https://x.example</a>`) == ["https://x.example"]
}
