import ./helpers { printed }

test "someone else's address in a From isn't shown as the sender's" {
  from = each(
    "Ann <ann@x>To: Bob <bob@y>Sent: Tuesday, March 3, 2026, 10:15:00 AM GMT+1Subject: Hi",
    "Ann <ann@x> Date: 3/3/26 10:15 (GMT+01:00) To: Bob <bob@y> Subject: Hi",
    "Ann <ann@x> (reply to bob@y)",
  )
  expect printed("----- Forwarded Message -----\nFrom: {from}\n\nHi")
    .lines()[2]
    .ends_with("<ann@x>")
}

// A From field's value, and the sender that it means.
table Author   | text: Str                             | shown: Str {
  bracketed    | "Ann <ann@x>"                         | "Ann <ann@x>"
  bare         | "ann@x"                               | "ann@x"
  named        | "Ann"                                 | "Ann ?"
  with_colon   | "Hotel: Rex <rex@x>"                  | "Hotel: Rex <rex@x>"
  with_remark  | "Ann <ann@x> (reply to bob@y)"        | "Ann (reply to bob@y) <ann@x>"
  through_list | "ann@x (via bob@y)"                   | "via bob@y <ann@x>"
  lookalike    | "joann@x <ann@x>"                     | "joann@x <ann@x>"
  in_the_name  | `"ann@x via List" <ann@x>`            | "ann@x via List <ann@x>"
  old_outlook  | "Ann [SMTP:ann@x]"                    | "Ann <ann@x>"
  in_quotes    | "'ann@x'"                             | "ann@x"
  wide         | "张三（ann@x）"                       | "张三 <ann@x>"
  delegated    | "Bo <bob@y> on behalf of Ann <ann@x>" | "Bo <bob@y> on behalf of Ann <ann@x>"
}

test "a header says the same whether or not its fields run together" {
  author = each(Author.all)
  (from, date, to, subject) =
    each(("From:", "Sent:", "To:", "Subject:"), ("De :", "Envoyé le :", "À :", "Objet :"))
  (sent, recipient) = ("{date} 3 May 2026 10:15:00 GMT+1", "{to} {each("Bob <bob@y>", "Bob")}")
  (second, third) = each((sent, recipient), (recipient, sent))
  fields = ["{from} {author.text}", second, third, "{subject} Re: Flight to: Rome"]
  header = fields.join(each("\n", " ", ""))
  expect printed("--- Forwarded message ---\n{header}\n\nHi")
      .lines()[2..]
      .filter(line => not line.starts_with("    ?"))
      .first_items(4)
    == [
      "[1] 2026-05-03 10:15 +01:00  {author.shown}",
      "    To: {recipient[to.size + 1..]}",
      "    Subject: Re: Flight to: Rome",
      "    | Hi",
    ]
}
