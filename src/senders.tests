test "the ways that mail programs write a sender" {
  text = each(
    "Ann Lee <ann@lee.example>",
    `"Ann Lee" <ann@lee.example>`,
    "'Ann Lee' < ann@lee.example >",
    "Ann Lee [mailto:ann@lee.example]",
    "Ann Lee <ann@lee.example<mailto:ann@lee.example>>",
    "Ann Lee (ann@lee.example)",
    "ann@lee.example (Ann Lee)",
  )
  expect read(text) == Written { name: "Ann Lee", address: "ann@lee.example" }
}

test "a sender may lack a name or an address" {
  expect read(each("a@b.example", "<a@b.example>", "a@b.example <a@b.example>"))
    == Written { address: "a@b.example" }
  expect read("Lee, Ann (Sales)") == Written { name: "Lee, Ann (Sales)" }
  expect read("Desk @ Hotel") == Written { name: "Desk @ Hotel" }
  expect read("") == Written {}
}

expect read("bot@mail.example on behalf of Ann <a@b.example>").address == "a@b.example"
expect read("Rex <a@b.example> on behalf of Bo").name == "Rex on behalf of Bo"

fn doubts(texts: [Str]) -> List<Doubt?> {
  identify(texts.map(text => read(text))).map(sender => sender.doubt)
}

test "a bare name is matched to its one address, and marked" {
  found = identify([read("ANN LEE"), read("Ann Lee <Ann@lee.example>"), read("ann@lee.example")])
  expect found[0].doubt == :address_inferred
  expect found.all(sender => sender.key == :address("ann@lee.example"))
}

test "a name that two addresses share is matched to neither" {
  expect doubts(["Desk", "Desk <a@hotel.example>", "Desk <b@air.example>", ""])
    == [:no_address, none, none, :missing]
}

test "a name that two addresses share isn't one sender, and a name isn't an address" {
  expect identify(["Desk", "Desk <a@x>", "Desk <b@x>", "ａ＠ｘ", ""].map(text => read(text)))
      .map(sender => sender.key)
    == [none, :address("a@x"), :address("b@x"), :name("a@x"), none]
}
