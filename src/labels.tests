test "labels match whatever their case, accents and spaces" {
  expect built_in.field("FROM") == :from
  expect built_in.field("Envoye\u{a0}") == :date
  expect built_in.field("Antwort  an") == :other
  expect built_in.field("件名") == :subject
  expect built_in.field("Flight") is none
  expect built_in.is_separator("ursprüngliche nachricht")
  expect built_in.is_separator("Message d’origine")
  expect built_in.month("MÄRZ") == 3
}

test "no word means two things in the built-in lists" {
  for (_, list) in built_in_lists {
    var alone = Labels {}
    alone.add_list(list)
    for label, field in alone.fields { expect built_in.fields.get(label) == field }
    for word, month in alone.months { expect built_in.months.get(word) == month }
  }
}

test "a header's language gives its date order" {
  expect built_in.date_order(["De", "Date", "Objet"]) == :day_first
  expect built_in.date_order(["De", "Para"]) == :day_first
  expect built_in.date_order(["差出人", "送信日時"]) == :year_first
  expect built_in.date_order(["From", "Date", "Cc"]) is none
  expect built_in.date_order(["Von", "Sent"]) is none
  expect built_in.date_order([]) is none
}

test "a user's list adds a language" {
  var labels = built_in
  labels.add_list("# Swedish\n\nfrom = Från\nmay = maj\nzone = IST +0530\ndate-order = year-first")
  expect labels.field("från") == :from
  expect labels.field("From") == :from
  expect labels.month("Maj") == 5
  expect labels.zone("IST") == 330
  expect labels.date_order(["Från"]) == :year_first
}

test "a footer's phrase begins a text, whatever its case, accents and spaces" {
  var labels = built_in
  expect labels.footers.is_empty()
  labels.add_list("footer = CAUTION: This | esta  MENSAGEM e\nfooter = 本邮件")
  labels.add_list("footer = a = b")
  for text in ["Caution:\u{a0} this", "Esta mensagem é sua", "本邮件保密", "A = B."] {
    expect labels.begins_with_footer(text)
  }

  for text in ["", "CAUTION:", "CAUTION:This", "Use CAUTION: This"] {
    expect not labels.begins_with_footer(text)
  }
}

fn problem_in(line: Str) -> Problem? {
  var labels = Labels {}
  labels.add_list("to = Till\n{line}") catch e {
    expect e.line_number == 2
    return e.problem
  }

  none
}

test "a mistake in a list is reported with its line" {
  expect problem_in("from Von") == :no_equals
  expect problem_in("sender = Von") == :unknown_key
  expect problem_in("from = Von |") == :empty_value
  expect problem_in("footer ={each("", " Sent from my |", " a | \u{a0} | b")}") == :empty_value
  expect problem_in("from = Von:") == :colon_in_label
  expect problem_in("reply = Someone wrote:") == :bad_reply
  expect problem_in("date-order = dmy") == :bad_date_order
  expect problem_in("zone = X {each("", "+1500", "+0160", "0100", "+é00")}") == :bad_zone
}
