// What only a whole run shows: how much memory it takes.
import tasks
import ./helpers { printed, with_list }

test "a long address with many paragraphs takes little memory" {
  from = "From: a@{"x".repeat(100_000)}"
  points = List.filled_by(5000, at => "Point {at}\n\n").join("")
  email = "{from}\nSent: 4 May 2026 9:00\n\n{points}{from}\nSent: 3 May 2026 9:00\n\nHi"
  report = tasks.isolated(limits: tasks.Limits { memory: 64 << 20 }, () => printed(email))
  expect report.count("    | Point") == 5000
}

test "nothing long in a header is kept again for each part of its message" {
  header = each("From: a@LONG", "From: LONG", "From: LONG <a@x>", "From: a@x\nSubject: LONG")
    .replace("LONG", "x".repeat(100_000))
  lead = each("", "Regards\n")
  part = each("Point #\n\n", "Point #\n", "Point #: yes\n\n", "Take care #\n\n")
  text = lead + List.filled_by(1000, at => part.replace("#", "{at}")).join("")
  email = [4, 3].map(day => "{header}\nSent: {day} May 2026 9:00\n\nDay {day}\n{text}\n").join("")

  known = with_list("footer = Take care")
  report = tasks.isolated(limits: tasks.Limits { memory: 16 << 20 }, () => printed(email, known))
  expect report.starts_with("2 messages") and report.contains(part.replace("#", "999").trim())
}
