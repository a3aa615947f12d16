import ./helpers { SignOff, Writer, unpacked }
import ./signatures { From, parts_of_each }

// Lines with a colon. Those with the same `label` give the same detail, and `value` tells them
// apart.
table Detail | text: Str               | label: Str? = none | value: Int {
  confirmed  | "Status: CONFIRMED"     | "status"           | 1
  cancelled  | "Status: CANCELLED"     | "status"           | 2
  in_bold    | "*STATUS :* cancelled"  | "status"           | 2
  phone      | "Tel:+351 1"            | "tel"              | 3
  mobile     | "Tel: +351 2"           | "tel"              | 4
  booked     | "状态：已确认"          | "状态"             | 5
  dropped    | "状态：已取消"          | "状态"             | 6
  site       | "See https://x.example" | none               | 7
  other_site | "See https://y.example" | none               | 8
  mail       | "Desk <mailto:a@x>"     | none               | 9
  other_mail | "Desk <mailto:b@x>"     | none               | 10
}

data Detailed { from: Writer, above: Detail?, sign_off: SignOff, below: List<Detail> }

fn Detailed.details(self) -> List<Detail> { [@above].filter_map(detail => detail) + @below }

test "a repeated line below a sign-off goes, unless its sender also says otherwise" (
  drawn: List<Detailed>,
) {
  var email = ""
  for from in [Writer.hotel, :airline] { email.add("From: {from.written}\nSent: today\n\n") }
  for at, each in drawn {
    email.add(
      "From: {each.from.written}\nSent: today\n\nNews {at}.\n{each.above?.text else ""}\n\n"
    )
    email.add("{each.sign_off.text}{each.below.map(detail => detail.text).join("\n")}\n\n")
  }

  history = unpacked(email)
  for at, own in drawn {
    removed = history.lost[3 + at]
    alike = drawn.filter(other => other.from == own.from and own.from != :unknown)
    for detail in own.below {
      is_repeated = alike.count(other => other.below.any(its => its.value == detail.value)) >= 2
      is_changed = detail.label is not none and alike.any(other => {
        other.details().any(its => its.label == detail.label)
          and not other.details().any(its => its.value == detail.value)
      })

      expect removed.has(detail.text) == (is_repeated and not is_changed)
    }
  }
}

test "a changed detail stays in a last paragraph with no sign-off, and the rest of it goes" {
  parts = parts_of_each([
    (From.hotel, "Three\n\nYour booking\nStatus: CANCELLED"),
    (From.hotel, "Two\n\nYour booking\nStatus: CANCELLED"),
    (From.hotel, "Status:{each(" ", "\n")}CONFIRMED"),
  ])
  expect parts[1].0 == ["Two", "Status: CANCELLED"] and parts[1].1 == ["Your booking"]
}
