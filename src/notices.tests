import ./helpers { Hour, Writer, unpacked, with_list }
import ./history { Message }
import ./ledger { Kept }

// Returns what the report shows of each text, with its lines joined by slashes.
fn left_of_each(written: [(Str, Str)]) -> List<Text> {
  email = written.map(((from, text)) => "From: {from}\nSent: today\n\n{text}\n\n").join("")
  history = unpacked(email, with_list("footer = Take care"))
  history.shown[1..].map(text => text.join("/"))
}

fn left_of(first: Str, second: Str) -> List<Text> {
  left_of_each([("a@x", first), ("a@x", second)])
}

test "a notice stays unless one known sender has it in two different messages" {
  expect left_of("Take care.\n\nOne", "Two") == ["Take care.//One", "Two"]
  expect left_of("Take care 1\n\nOne", "Take care 2\n\nTwo")
    == ["Take care 1//One", "Take care 2//Two"]
  expect left_of("Take care.\n\nOne", "Take care.\n\nOne") == ["Take care.//One", "Take care.//One"]
  (first, second) = each(("a@x", "b@x"), ("<>", "<>"))
  expect left_of_each([(first, "Take care.\n\nOne"), (second, "Take care.\n\nTwo")])
    == ["Take care.//One", "Take care.//Two"]
}

test "news that touches a notice stays, and the notice still goes where it stands alone" {
  touching = each("Take care.\nNo rooms.", "No rooms.\nTake care.")
  expect left_of(touching, "Take care.\n\nTwo") == [touching.replace("\n", "/"), "Two"]
}

test "a message that would lose all of its text keeps its first notice" {
  rest = each("", "\n\nTake care again.", "\n\nRegards\nDesk")
  expect left_of("Take care.{rest}", "Take care.\n\nTwo{rest}") == ["Take care.", "Two"]
}

test "a notice below a closing isn't cut in two" {
  expect left_of("One\nRegards\n\nTake care.\nCase 1", "Two\nRegards\n\nTake care.\nCase 2")
    == ["One//Take care./Case 1", "Two//Take care./Case 2"]
  expect left_of("One\nRegards\n\nTake care.\nDesk", "Two\nRegards\nDesk\nTake care.")
    == ["One", "Two"]
}

test "the text around a notice stays or goes as it would without the phrase" {
  // The notice's clock time keeps the paragraph above it from being the message's ending.
  ending = "\n\nWait here.\n\nTake care at 10:15."
  expect left_of("One{ending}", "Two{ending}") == ["One//Wait here.", "Two//Wait here."]

  // A short ending still stays in the last message, which is the outer one.
  expect left_of("Take care.\n\nOne\n\nDesk", "Take care.\n\nTwo\n\nDesk") == ["One//Desk", "Two"]
}

test "a quoted message ends a paragraph, and so does a blank line inside a phrase" {
  quote = "On 3 May 2026, b@x wrote:\n> Hi"
  expect left_of("Take care.\n{quote}\nOne", "Two\n{quote}\nTake care.")
    == ["One", "Hi", "Two", "Hi"]
  expect left_of("Take\n\ncare\n\nOne", "Take\n\ncare\n\nTwo")
    == ["Take//care//One", "Take//care//Two"]
}

test "a notice that's removed still gives its doubt to the date that it touches" {
  header = "From: a@x\nTo: b@x\nSubject: Hi\nDate: 3 May 2026 9:00 +0100\nTo: be read with care"
  email = "{header}\n\nOne\n\n{header}\n\nTwo"
  before = unpacked(email)
  after = unpacked(email, with_list("footer = To: be read"))
  expect after.shown[2] == ["Two"] and before.messages[2].kept.text.size == 2
  expect after.messages[2].time == before.messages[2].time
  expect not after.messages[2].time.is_certain()
}

test "a notice goes even if another message has its label with another value" {
  notice = "Take care: no lift\nDesk"
  second = each(notice, "Desk\nTake care: no lift")
  texts = ["One\nRegards\n\n{notice}", "Two\nRegards\n\n{second}", "Three\nTake care: wet floor"]
  left = left_of_each(texts.map(text => ("a@x", text[..])))
  expect left[0] == "One" and left[2] == "Three/Take care: wet floor"
}

test "a notice goes even from two messages of the same minute" {
  (header, notice) = ("From: a@x\nSent: 3 May 2026 9:00", "Take care.\nDesk")
  second = each(notice, "Desk\nTake care.")
  email = "{header}\n\nOne\nRegards\n\n{notice}\n\n{header}\n\nTwo\nRegards\n\n{second}"
  history = unpacked(email, with_list("footer = Take care"))
  expect history.shown[1] == ["One", "Regards"]
}

// The lines of a drawn message. Those that `opens` begin with a phrase by themselves.
table Said | text: Str                | opens: Bool = false {
  blank    | ""
  news     | "No rooms."
  greeting | "Dear Bo,"
  closing  | "Kind regards"
  flight   | "It leaves at 10:15."
  caution  | "CAUTION: from outside." | true
  law      | "Cautión:  law of 3 May" | true
  head     | "Sent from"
  tail     | "my phone"
  phone    | "Sent from my phone"     | true
}

data Noticed { from: Writer, hour: Hour, has_zone: Bool, is_quoted: Bool, own: List<Said> }

fn is_listed(paragraph: [Said]) -> Bool { paragraph is [:head, :tail, ..] or paragraph[0].opens }

fn plain_key(said: [Said]) -> Text { said.map(each => each.text.replace(" ", "")).join("") }

fn has_passage(text: [Said], passage: [Said]) -> Bool {
  for size in 1..text.size + 1 {
    for start in 0..text.size - size + 1 {
      if plain_key(text[start..start + size]) == plain_key(passage) { return true }
    }
  }

  false
}

test "the phrases remove repeated notices, whole, and change nothing else" (
  drawn: List<Noticed>,
  top: Said?,
  bottom: List<Said>,
) {
  var email = "", texts = List<List<Said>>(), starts = List<Int>()
  for from in [Writer.hotel, :airline] { email.add("From: {from.written}\nSent: today\n\n") }
  for each in drawn {
    // Messages seldom have the same notice by chance, so they share a top and a bottom.
    text = [top else :blank, :blank] + each.own.first_items(6) + [:blank] + bottom.first_items(4)
    quote = if each.is_quoted { "> " } else { "" }
    zone = if each.has_zone { " +0100" } else { "" }
    email.add("\n{quote}From: {each.from.written}\n{quote}Subject: Hi\n")
    email.add("{quote}Date: 3 May 2026 {each.hour}:00{zone}\n{quote}\n")
    starts.push(email.count("\n"))
    for said in text { email.add("{quote}{said.text}\n") }
    texts.push(text)
  }

  before = unpacked(email)
  after = unpacked(email, with_list("footer = caution: | Sent from my"))
  expect after.order == before.order and after.messages.size == 3 + drawn.size

  // These lines would go but for a shared minute or a changed label, which don't save a notice.
  letters = List.filled_by(before.messages.size, at => Letter {
    sender: if at < 3 or drawn[at - 3].from == :unknown {
      none
    } else {
      Size(Int(drawn[at - 3].from))
    },
    name: "Desk",
    lines: (
      before.messages[at].kept.text
        + before.removed.filter(each => each.reason == :signature(at)).map(each => each.line)
    ).sorted(),
  })

  lines = email.lines().map(raw => Line(raw))
  survey = Survey(letters, before.order, lines, labels.built_in)
  endings = repeats.find(survey, survey.same_text, letters, lines, labels.built_in)
  filled = texts.map(text => text.filter(said => said != :blank))
  for at, text in texts {
    was = before.messages[3 + at]
    var expected = List<Size>(), first_notice = List<Size>(), start = 0
    for paragraph in text.split_where(said => said == :blank) {
      own = List.filled_by(paragraph.size, n => Size(starts[at] + start + n))
      start += paragraph.size + 1
      if paragraph.is_empty() { continue }

      stayed = own.filter(line => was.kept.text.has(line))
      if not is_listed(paragraph) {
        expected.extend(stayed)
        continue
      }

      is_repeated = drawn[at].from != :unknown and any other in 0..drawn.size {
        drawn[other].from == drawn[at].from
          and plain_key(filled[other]) != plain_key(filled[at])
          and has_passage(filled[other], paragraph)
      }

      if first_notice.is_empty() { first_notice = own }
      is_ending = own.all(line => endings[3 + at].has(line))
      if not is_repeated and not is_ending { expected.extend(own) }
    }

    kept = Kept { ..was.kept, text: if expected.is_empty() { first_notice } else { expected } }
    expect after.messages[3 + at] == Message { ..was, kept }
    expect kept.text.is_empty() == filled[at].is_empty()
  }
}
