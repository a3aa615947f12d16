import ./helpers { letters_from }

// Returns what is left of each text, with its lines joined by slashes. Each comes with its sender,
// and the oldest is first.
fn left_of_each(written: [(Str, Str)]) -> List<Text> {
  (letters, lines) = letters_from(written)
  oldest_first = List.filled_by(letters.size, at => Size(at))
  found =
    find(Survey(letters, oldest_first, lines, labels.built_in), letters, lines, labels.built_in)
  List.filled_by(letters.size, at => {
    letters[at].lines
      .filter(line => not found[at].has(line))
      .map(line => lines[line].text)
      .join("/")
  })
}

fn left_of(first: Str, second: Str) -> List<Text> {
  left_of_each([("ann", first), ("ann", second)])
}

test "a repeated ending is removed from every message" {
  ending = each(
    "\n\nNo liability{" and so on".repeat(10)}.",
    "\nKind regards,\nReservations\nOpen 9:00-17:00\n\nThis email is confidential.",
    "\n\nMit freundlichen Grüßen\n\nEmpfang\nHRB12345",
    "\n-- \nThe desk",
    "\nAnn Lee\nTel 123",
    "\n\nAnn Lee | Sales\nOpen 9:00-17:00",
  )
  expect left_of("One{ending}", "Two{ending}") == ["One", "Two"]
}

test "a short ending with no sign-off above it stays in the last message" {
  (ending, left) = each(
    ("Sent from my phone", "Sent from my phone"),
    ("Yours ever\n\nFront desk\nAnn Lee\nTel 123", "Yours ever/Front desk"),
    ("Wait here.\n\nNo liability{" and so on".repeat(10)}.", "Wait here."),
    ("No liability{" and so on".repeat(10)}.\n\nWait here.", "Wait here."),
  )
  expect left_of("One\n\n{ending}", "Two\n\n{ending}") == ["One", "Two/{left}"]
}

test "it stays in the last message that would lose it, even if a later one keeps it" {
  texts = ["One\n\nWait here.", "Two\n\nWait here.", "Three\n\nWait here.\n\nMore"]
  expect left_of_each(texts.map(text => ("ann", text)))
    == ["One", "Two/Wait here.", "Three/Wait here./More"]
}

test "it goes from all if its sender ever puts it below a sign-off" {
  signed = "One\nRegards{each("\n", "\n\n")}Sent from\nmy phone"
  (sender, left) = each(("ann", "Three"), ("bob", "Three/Sent from/my phone"))
  texts = [
    (sender, signed[..]),
    ("ann", "Two\n\nSent from\nmy phone"),
    ("ann", "Three\n\nSent from\nmy phone"),
  ]
  expect left_of_each(texts)[1..] == ["Two", left]
}

test "an ending stays unless the same sender repeats it" {
  (first, second) = each(("ann", "bob"), ("", ""))
  expect left_of_each([(first, "One\n\nRegards\nDesk"), (second, "Two\n\nRegards\nDesk")])
    == ["One/Regards/Desk", "Two/Regards/Desk"]
}

test "a footer is known however it's wrapped" {
  expect left_of("One\n\nThis email is\nconfidential.", "Two\n\n*This email*\nis confidential.")
    == ["One", "Two/*This email*/is confidential."]
}

test "what varies in a signature stays" {
  expect left_of(
    "One\nRegards\nMia\nHotel Rex\n\nNo liability.",
    "Two\nRegards\nTom\nHotel Rex\n\nNo liability.",
  ) == ["One/Mia", "Two/Tom"]
}

test "repeated text above a closing stays" {
  ending = "\n\nPlease call us.\n\nRegards\nDesk"
  expect left_of("One{ending}", "Two{ending}") == ["One/Please call us.", "Two/Please call us."]
}

test "a trip's details and a postscript stay, even at the end" {
  detail = each("It leaves at 10:15.", "Check-in: 3 May", "Reference X7K9QP", "P.S. No lift.")
  (closing, footer) = each(("", "/No liability."), ("\nRegards\nDesk", ""))
  ending = "{closing}\n\n{detail}\n\nNo liability."
  expect left_of("One{ending}", "Two{ending}") == ["One/{detail}", "Two/{detail}{footer}"]
}

test "one date doesn't save the small print" {
  ending = "\n\nWe follow the regulation of 27 April 2016{" and so on".repeat(9)}."
  expect left_of("One{ending}", "Two{ending}") == ["One", "Two"]
}

test "part of a paragraph, or a passenger's name, isn't a signature" {
  expect left_of("Hi\n\nGate 1\nCancelled", "Hi\n\nGate 2\nCancelled")
    == ["Hi/Gate 1/Cancelled", "Hi/Gate 2/Cancelled"]
  expect left_of("One\nFor:\nAnn Lee", "Two\nFor:\nAnn Lee")
    == ["One/For:/Ann Lee", "Two/For:/Ann Lee"]
}

test "a message keeps its first words, even after a greeting" {
  expect left_of("Dear Bo,\n\nNo rooms.\n\nDesk", "Dear Cy,\n\nNo rooms.\n\nDesk")
    == ["Dear Bo,/No rooms.", "Dear Cy,/No rooms./Desk"]
  expect left_of("Hi Bo\n\nNo rooms.\n\nDesk", "Hi, any news?\n\nNo rooms.\n\nDesk")
    == ["Hi Bo/No rooms.", "Hi, any news?/No rooms./Desk"]
}

test "two copies of one message aren't a repetition" {
  text = "Hello\n\nNo rooms.\n\nDesk"
  expect left_of(text, text) == ["Hello/No rooms./Desk", "Hello/No rooms./Desk"]
}

table Phrase | text: Str {
  blank      | ""
  news       | "news"
  more       | "more"
  closing    | "Regards"
  dashes     | "--"
  name       | "Ann Lee"
}

test "only what the sender repeats is removed, and never all" (drawn: List<(Bool, List<Phrase>)>) {
  texts = drawn.map(each => each.1.map(phrase => phrase.text).join("\n"))
  left = left_of_each(
    List.filled_by(drawn.size, at => (if drawn[at].0 { "ann" } else { "bob" }, texts[at][..]))
  )
  for at, (is_ann, phrases) in drawn {
    first = phrases.first_where(phrase => phrase != :blank) else continue
    expect left[at].starts_with(first.text)
    for phrase in Phrase.all {
      if phrase == :blank or left[at].count(phrase.text) == phrases.count(p => p == phrase) {
        continue
      }

      expect drawn.count(other => other.0 == is_ann and other.1.has(phrase)) >= 2
    }
  }
}

test "a flight's details stay below a thank you or the sender's name" {
  ending = "\n\nThanks!\n\nYour flight LH1234 leaves at 10:15."
  expect left_of("One{ending}", "Two{ending}").all(left => left.contains("LH1234"))
  expect left_of(
    "One\n\nAnn Lee\nLH1234 3 May\nis cancelled",
    "Two\n\nAnn Lee\nLH1236 4 May\nis cancelled",
  ).all(left => left.ends_with("is cancelled"))
  expect left_of("One\nRegards\nPS:No lift", "Two\nRegards\nPS:No lift")
    == ["One/PS:No lift", "Two/PS:No lift"]
}

test "what a traveler needs stays, wherever it is among the lines of a signature" {
  detail = each(
    "It leaves at 10:15.",
    "LH1234 on 3 May",
    "LH1234 10:15-12:20",
    "3 May, 10:15 to 12:20",
    "PS:No lift",
    "P.S.-No lift",
  )
  signature = [each("Thanks!", "--", "Ann Lee"), "Front desk", "No liability."]
  at = each(0..=signature.size)
  ending = (signature[..at] + [detail] + signature[at..]).join(each("\n", "\n\n"))
  expect left_of("One\n\n{ending}", "Two\n\n{ending}").all(left => left.contains(detail))
}

test "a copy with a warning on top isn't a repetition" {
  text = "Dear Ann,\n\nWe have news.\n\nYour room is cancelled."
  expect left_of("CAUTION: external.\n\n{text}", text).all(left => left.ends_with("cancelled."))
}

type Paragraphs = Int where 0 <= it <= 3

fn paragraphs(word: Str, count: Paragraphs) -> Text {
  List.filled_by(count, at => "{word} {at}\n\n").join("")
}

test "what's added around a copy takes nothing from the message" {
  text = "Dear Ann,\n\nNews\n\n{paragraphs("Point", each(1..=3))}"
  wrapped = paragraphs("Warning", each(0..=2)) + text + paragraphs("Footer", each(0..=2))
  (first, second) = each((text[..], wrapped[..]), (wrapped[..], text[..]))
  for left in left_of(first, second) { expect left.contains(text.trim().replace("\n\n", "/")) }
}

test "a footer still goes if a third message has it, whatever their order" {
  (one, copied, other) =
    ("One\n\nNo liability.", "Warning\n\nOne\n\nNo liability.", "Two\n\nNo liability.")
  texts = each([one, copied, other], [copied, other, one], [other, one, copied])
  expect left_of_each(texts.map(text => ("ann", text))).map(left => left.contains("liability"))
    == [false, false, true]
}

test "a footer still goes if one message has nothing else" {
  footer = "The Rex\n\nNo liability."
  expect left_of_each([
    ("ann", footer),
    ("ann", "One\n\n{footer}"),
    ("ann", "Two\n\n{footer}"),
  ])[1..] == ["One", "Two/The Rex/No liability."]
}
