import ./helpers { unpacked, with_list }

// Returns what the report shows of each text, with its lines joined by slashes.
fn left_of_each(written: [(Str, Str)]) -> List<Text> {
  email = written.map(((from, text)) => "From: {from}\nSent: today\n\n{text}\n\n").join("")
  history = unpacked(email, with_list("footer = Take care"))
  history.shown[1..].map(text => text.join("/"))
}

fn left_of(first: Str, second: Str) -> List<Text> {
  left_of_each([("a@x", first), ("a@x", second)])
}

test "a notice stays unless one known sender has it in two different messages" {
  expect left_of("Take care.\n\nOne", "Two") == ["Take care.//One", "Two"]
  expect left_of("Take care 1\n\nOne", "Take care 2\n\nTwo")
    == ["Take care 1//One", "Take care 2//Two"]
  expect left_of("Take care.\n\nOne", "Take care.\n\nOne") == ["Take care.//One", "Take care.//One"]
  (first, second) = each(("a@x", "b@x"), ("<>", "<>"))
  expect left_of_each([(first, "Take care.\n\nOne"), (second, "Take care.\n\nTwo")])
    == ["Take care.//One", "Take care.//Two"]
}

test "news that touches a notice stays, and the notice still goes where it stands alone" {
  touching = each("Take care.\nNo rooms.", "No rooms.\nTake care.")
  expect left_of(touching, "Take care.\n\nTwo") == [touching.replace("\n", "/"), "Two"]
}

test "a message that would lose all of its text keeps its first notice" {
  rest = each("", "\n\nTake care again.", "\n\nRegards\nDesk")
  expect left_of("Take care.{rest}", "Take care.\n\nTwo{rest}") == ["Take care.", "Two"]
}

test "a notice below a closing isn't cut in two" {
  expect left_of("One\nRegards\n\nTake care.\nCase 1", "Two\nRegards\n\nTake care.\nCase 2")
    == ["One//Take care./Case 1", "Two//Take care./Case 2"]
  expect left_of("One\nRegards\n\nTake care.\nDesk", "Two\nRegards\nDesk\nTake care.")
    == ["One", "Two"]
}

test "the text around a notice stays or goes as it would without the phrase" {
  // The notice's clock time keeps the paragraph above it from being the message's ending.
  ending = "\n\nWait here.\n\nTake care at 10:15."
  expect left_of("One{ending}", "Two{ending}") == ["One//Wait here.", "Two//Wait here."]

  // A short ending still stays in the last message, which is the outer one.
  expect left_of("Take care.\n\nOne\n\nDesk", "Take care.\n\nTwo\n\nDesk") == ["One//Desk", "Two"]
}

test "a quoted message ends a paragraph, and so does a blank line inside a phrase" {
  quote = "On 3 May 2026, b@x wrote:\n> Hi"
  expect left_of("Take care.\n{quote}\nOne", "Two\n{quote}\nTake care.")
    == ["One", "Hi", "Two", "Hi"]
  expect left_of("Take\n\ncare\n\nOne", "Take\n\ncare\n\nTwo")
    == ["Take//care//One", "Take//care//Two"]
}

test "a notice that's removed still gives its doubt to the date that it touches" {
  header = "From: a@x\nTo: b@x\nSubject: Hi\nDate: 3 May 2026 9:00 +0100\nTo: be read with care"
  email = "{header}\n\nOne\n\n{header}\n\nTwo"
  before = unpacked(email)
  after = unpacked(email, with_list("footer = To: be read"))
  expect after.shown[2] == ["Two"] and before.messages[2].kept.text.size == 2
  expect after.messages[2].time == before.messages[2].time
  expect not after.messages[2].time.is_certain()
}

test "a notice goes even if another message has its label with another value" {
  notice = "Take care: no lift\nDesk"
  second = each(notice, "Desk\nTake care: no lift")
  texts = ["One\nRegards\n\n{notice}", "Two\nRegards\n\n{second}", "Three\nTake care: wet floor"]
  left = left_of_each(texts.map(text => ("a@x", text[..])))
  expect left[0] == "One" and left[2] == "Three/Take care: wet floor"
}

test "a notice goes even from two messages of the same minute" {
  (header, notice) = ("From: a@x\nSent: 3 May 2026 9:00", "Take care.\nDesk")
  second = each(notice, "Desk\nTake care.")
  email = "{header}\n\nOne\nRegards\n\n{notice}\n\n{header}\n\nTwo\nRegards\n\n{second}"
  history = unpacked(email, with_list("footer = Take care"))
  expect history.shown[1] == ["One", "Regards"]
}
