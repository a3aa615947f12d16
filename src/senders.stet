// Reads who a message is from, and works out which messages share a sender.
import unicode
import ./addresses { bare, is_delimiter, is_opening, is_padding }
import ./labels

// A sender as one header writes it. Either part may be empty.
pub data Written { name: Text = "", address: Text = "" }

pub table Doubt    | message: Str {
  missing          | "no sender is given"
  no_address       | "the sender has no address"
  address_inferred | "the address comes from another message with the same name"
}

// What a sender is known by. A name is never taken for an address, however it's spelled.
pub type Key = address(Text) | name(Text)

// `key` is the same for all of a sender's messages, and is none if it's not known who that is.
pub data Sender { name: Text, address: Text, doubt: Doubt?, key: Key? }

// Reads `Ann <a@b>`, `Ann [mailto:a@b]`, `Ann <a@b<mailto:a@b>>`, `a@b (Ann)`, `a@b` or `Ann`. In
// "A <a@b> on behalf of C <c@d>" the last address is the author's, but not in "a@b (via c@d)".
pub fn read(text: Str) -> Written {
  head = if text.ends_with(")") { text.cut_last('(').0 } else { text }
  address = addresses.last_in(head)
    else addresses.last_in(text)
    else return Written { name: tidy(text) }

  // The rest is the name, even what follows the address, such as "on behalf of the front desk".
  (before, after) = text.cut_last_text(address)
  name = name_before(before, address)
  (_, note) = unicode.split_prefix_where(after else "", c => is_padding(c) and not is_opening(c))
  if name.is_empty() {
    return Written { name: tidy(note.trim_chars(ascii_set("()"))), address }
  }

  Written { name: tidy("{name} {note}"), address }
}

// Returns the text before an address, without the brackets and repeats that lead up to it.
fn name_before(text: Str, address: Str) -> Text {
  var name = text
  loop {
    (trimmed, _) = unicode.split_suffix_where(name, c => is_padding(c) and not (c is ')' | '）'))
    (rest, word) = unicode.split_suffix_where(trimmed, c => not is_delimiter(c))
    if word.is_empty() or not (bare(word).is_empty() or bare(word) == address) {
      return tidy(trimmed)
    }

    name = rest
  }
}

fn tidy(name: Str) -> Text {
  trimmed = unicode.trim_where(name, c => c.is_space() or c is '<' | '>' | '[' | ']' | '"' | '\'')
  unicode.words(trimmed).join(" ")
}

// A sender is certain just when its own header gives an address, which is then the one shown. The
// name is always its header's.
pub spec fn Sender.is_true_to(self, written: Written) -> Bool {
  @name == written.name
    and (@doubt is none) == not written.address.is_empty()
    and if @doubt is none { @address == written.address }
}

// Says whether a sender is written with an address, and with the name that folds to `name`.
spec fn Written.has_address_for(self, name: Text) -> Bool {
  not @address.is_empty() and not @name.is_empty() and labels.fold(@name) == name
}

// A sender is known by its own address, or else by the only one that's written with its name. It's
// known by the name only if there's no such address.
pub spec fn Sender.is_rightly_known(self, own: Written, all: [Written]) -> Bool {
  if not own.address.is_empty() {
    return @key is some(:address(key)) and key == unicode.lower(own.address)
  }

  name = labels.fold(own.name)
  match @key {
    none => true
    some(:name(key)) =>
      not own.name.is_empty() and key == name and not all.any(other => other.has_address_for(name))
    some(:address(key)) => @address == key
      and all.any(other => other.has_address_for(name))
      and all.all(other => not other.has_address_for(name) or unicode.lower(other.address) == key)
  }
}

// Returns a sender for each one that's written. A bare name gets an address if all the others
// with that name have the same one.
pub fn identify(written: [Written]) -> List<Sender> {
  claim result.size == written.size
  claim every at, sender in result { sender.is_true_to(written[at]) }
  claim every at, sender in result { sender.is_rightly_known(written[at], written) }

  var addresses = Map<Text, Set<Text>>()
  for at, each in written {
    invariant lists_addresses(addresses, written[..at])

    if each.name.is_empty() or each.address.is_empty() { continue }
    addresses.get_or_insert(labels.fold(each.name), Set()).add(unicode.lower(each.address))
  }

  written.map(each => identified(each, addresses))
}

// Says whether the map has just the names that are written with an address, and all the addresses.
spec fn lists_addresses(addresses: Map<Text, Set<Text>>, all: [Written]) -> Bool {
  (every name, _ in addresses { all.any(each => each.has_address_for(name)) })
    and every each in all {
      if each.has_address_for(labels.fold(each.name)) {
        addresses.get(labels.fold(each.name)) is some(known)
          and known.has(unicode.lower(each.address))
      }
    }
}

fn identified(written: Written, addresses: Map<Text, Set<Text>>) -> Sender {
  claim result.is_true_to(written)
  claim every all: List<Written> {
    if lists_addresses(addresses, all) { result.is_rightly_known(written, all) }
  }

  Written { name, address } = written
  if not address.is_empty() {
    return Sender { name, address, doubt: none, key: :address(unicode.lower(address)) }
  }

  if name.is_empty() { return Sender { name, address, doubt: :missing, key: none } }
  folded = labels.fold(name)
  known = addresses.get(folded)
    else return Sender { name, address, doubt: :no_address, key: :name(folded) }

  // If a hotel and an airline are both "Reservations", that name alone could be either.
  if known.size != 1 {
    return Sender { name, address, doubt: :no_address, key: none }
  }

  only = known.key_at(0)
  Sender { name, address: only, doubt: :address_inferred, key: :address(only) }
}

pub fn Sender.shown(self) -> Text {
  if @address.is_empty() {
    return if @name.is_empty() { "unknown sender" } else { @name }
  }

  if @name.is_empty() { @address } else { "{@name} <{@address}>" }
}
