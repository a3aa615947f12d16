// Reads who a message is from, and works out which messages share a sender.
import unicode
import ./labels

// A sender as one header writes it. Either part may be empty.
pub data Written { name: Text = "", address: Text = "" }

pub table Doubt    | message: Str {
  missing          | "no sender is given"
  no_address       | "the sender has no address"
  address_inferred | "the address comes from another message with the same name"
}

pub data Sender { name: Text, address: Text, doubt: Doubt? }

// Reads `Ann <a@b>`, `Ann [mailto:a@b]`, `Ann <a@b<mailto:a@b>>`, `a@b (Ann)`, `a@b` or `Ann`. In
// "A <a@b> on behalf of C <c@d>" the last address is the author's.
pub fn read(text: Str) -> Written {
  pieces = unicode.split_where(text, is_delimiter).map(piece => piece.trim_prefix("mailto:"))
  address = pieces.last_where(piece => is_address(piece)) else return Written { name: tidy(text) }
  (before, after) = text.cut_text(address)
  name = tidy(before.trim_suffix("mailto:").trim_suffix("<").trim_suffix("("))

  // What follows the address, such as "on behalf of the front desk", is kept in the name.
  (_, comment) = unicode.split_suffix_where(after else "", c => c != '>' and c != ']')
  note = tidy(comment).trim_chars(ascii_set("()"))
  Written { name: tidy("{name} {note}"), address }
}

fn is_delimiter(c: Char) -> Bool {
  c.is_space() or c is '<' | '>' | '[' | ']' | '(' | ')' | '"' | ',' | ';'
}

fn is_address(word: Str) -> Bool {
  (user, some(host)) = word.cut('@') else return false
  not user.is_empty() and not host.is_empty() and not host.has('@')
}

fn tidy(name: Str) -> Text {
  trimmed = unicode.trim_where(name, c => c.is_space() or c is '<' | '>' | '[' | ']' | '"' | '\'')
  unicode.words(trimmed).join(" ")
}

// Returns whether the text ends with an address, as a header's value does and a sentence that
// mentions one usually doesn't.
pub fn ends_with_address(text: Str) -> Bool {
  last = unicode.split_where(text, is_delimiter).last_where(piece => not piece.is_empty())
  is_address(last else return false)
}

// A sender is certain just when its own header gives an address, which is then the one shown. The
// name is always its header's.
pub spec fn Sender.is_true_to(self, written: Written) -> Bool {
  @name == written.name
    and (@doubt is none) == not written.address.is_empty()
    and if @doubt is none { @address == written.address }
}

// Returns a sender for each one that's written. A bare name gets an address if all the others
// with that name have the same one.
pub fn identify(written: [Written]) -> List<Sender> {
  claim result.size == written.size
  claim every at, sender in result { sender.is_true_to(written[at]) }

  var addresses = Map<Text, Set<Text>>()
  for each in written {
    if each.name.is_empty() or each.address.is_empty() { continue }
    addresses.get_or_insert(labels.fold(each.name), Set()).add(unicode.lower(each.address))
  }

  written.map(each => identified(each, addresses))
}

fn identified(written: Written, addresses: Map<Text, Set<Text>>) -> Sender {
  claim result.is_true_to(written)

  name = written.name
  if not written.address.is_empty() {
    return Sender { name, address: written.address, doubt: none }
  }

  if name.is_empty() { return Sender { name, address: "", doubt: :missing } }
  if addresses.get(labels.fold(name)) is some(known) and known.size == 1 {
    return Sender { name, address: known.keys()[0], doubt: :address_inferred }
  }

  Sender { name, address: "", doubt: :no_address }
}

// Returns a key that's the same for all of a sender's messages, or none if the sender is unknown.
pub fn Sender.key(self) -> Text? {
  if not @address.is_empty() { return unicode.lower(@address) }
  if @name.is_empty() { none } else { labels.fold(@name) }
}

pub fn Sender.shown(self) -> Text {
  if @address.is_empty() {
    return if @name.is_empty() { "unknown sender" } else { @name }
  }

  if @name.is_empty() { @address } else { "{@name} <{@address}>" }
}
