// Keeps the `Label: value` lines that change between a sender's messages. Below a letterhead, a
// booking's status looks like part of a signature, and it's repeated like one too.
import ./fields { label_and_value }
import ./labels { fold }
import ./letters { Letter, SenderId, key_of }
import ./lines { Line }

fn label_of(line: Line) -> Text? { fold((try label_and_value(line.text)).0) }

fn has_value(line: Line) -> Bool {
  label_and_value(line.text) is some((_, value)) and not value.is_empty()
}

// Says whether a line is a `Label: value`, and another letter from the same sender has that label
// but not that line.
pub spec fn is_changed(letters: [Letter], lines: [Line], sender: SenderId?, line: Size) -> Bool {
  line < lines.size
    and has_value(lines[line])
    and label_of(lines[line]) is some(label)
    and any other in letters {
      other.sender == sender
        and has_label(other.lines, lines, label)
        and not has_line(other.lines, lines, key_of([line], lines))
    }
}

spec fn has_label(own: [Size], lines: [Line], label: Text) -> Bool {
  any line in own { line < lines.size and label_of(lines[line]) == label }
}

spec fn has_line(own: [Size], lines: [Line], key: Text) -> Bool {
  any line in own { key_of([line], lines) == key }
}

// `signed` has for each letter the lines of its signature. This returns those that don't change.
pub fn unchanged(signed: [List<Size>], letters: [Letter], lines: [Line]) -> List<List<Size>> {
  proved require signed.size == letters.size
  claim result.size == signed.size
  claim every at, lost in result {
    every line in lost {
      signed[at].has(line) and not is_changed(letters, lines, letters[at].sender, line)
    }
  }

  steady = steady_lines(letters, lines)
  List.filled_by(letters.size, at => signed[at].filter(line => {
    label = label_of(lines[line]) else return true
    keys = steady.get((letters[at].sender, label)) else panic("the line's own letter has its label")
    not has_value(lines[line]) or keys.has(key_of([line], lines))
  }))
}

// For each sender and label, the keys of the lines that are in every letter with that label.
type Steady = Map<(SenderId?, Text), Set<Text>>

spec fn agrees_with(letter: Letter, steady: Steady, lines: [Line]) -> Bool {
  every label: Text {
    if has_label(letter.lines, lines, label) {
      steady.get((letter.sender, label)) is some(keys)
        and every key in keys { has_line(letter.lines, lines, key) }
    }
  }
}

fn steady_lines(letters: [Letter], lines: [Line]) -> Steady {
  claim every letter in letters { agrees_with(letter, result, lines) }

  var steady = Steady()
  for at, letter in letters {
    invariant every earlier in letters[..at] { agrees_with(earlier, steady, lines) }

    own = keys_by_label(letter.lines, lines)
    for label, keys in own {
      invariant every earlier in letters[..at] { agrees_with(earlier, steady, lines) }
      invariant every done, _ in own {
        _rest.has(done)
          or (steady.get((letter.sender, done)) is some(kept)
            and every key in kept { has_line(letter.lines, lines, key) })
      }

      shared = if steady.get((letter.sender, label)) is some(so_far) {
        keys.intersection(so_far)
      } else {
        keys
      }

      steady[(letter.sender, label)] = shared
    }
  }

  steady
}

fn keys_by_label(own: [Size], lines: [Line]) -> Map<Text, Set<Text>> {
  claim every label: Text {
    if has_label(own, lines, label) { result.has(label) }
  }

  claim every _, keys in result {
    every key in keys { has_line(own, lines, key) }
  }

  var found = Map<Text, Set<Text>>()
  for line in own {
    label = label_of(lines[line]) else continue
    found.get_or_insert(label, Set()).add(key_of([line], lines))
  }

  found
}
