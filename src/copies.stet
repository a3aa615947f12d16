// Decides which of a sender's letters are copies of one message. A message that was forwarded twice
// has all of its text twice, which says nothing about where its signature begins.
import ./ids { ids_of, linked_ids }
import ./letters { Letter, SenderId, key_of }
import ./lines { Line }
import ./times { Minute }

// Each list has an item for each letter. `originals` has the same number for all the copies of one
// message, `texts` the key of all of the letter's text, and `first_with_text` the first letter from
// its sender with that key.
pub type Copies {
  pub readonly originals: List<Size>,
  texts: List<Text>,
  first_with_text: List<Size>,
}

pub spec fn have_same_text(one: Letter, other: Letter, lines: [Line]) -> Bool {
  key_of(one.lines, lines) == key_of(other.lines, lines)
}

pub spec fn have_same_minute(one: Letter, other: Letter) -> Bool {
  any minute in one.minutes { other.minutes.has(minute) }
}

// Says whether any two letters with the same sender and the same text are taken for copies.
pub spec fn Copies.joins_texts(self, letters: [Letter], lines: [Line]) -> Bool {
  @originals.size == letters.size and every i, one in letters {
    every j, other in letters {
      if one.sender == other.sender and have_same_text(one, other, lines) {
        @originals[i] == @originals[j]
      }
    }
  }
}

// Says the same of any two with the same sender and the same minute.
pub spec fn Copies.joins_minutes(self, letters: [Letter]) -> Bool {
  @originals.size == letters.size and every i, one in letters {
    every j, other in letters {
      if one.sender == other.sender and have_same_minute(one, other) {
        @originals[i] == @originals[j]
      }
    }
  }
}

pub fn by_text(letters: [Letter], lines: [Line]) -> Copies {
  claim result.joins_texts(letters, lines)

  texts = letters.map(letter => key_of(letter.lines, lines))
  originals = ids_of(List.filled_by(letters.size, at => (letters[at].sender, texts[at])))
  Copies { originals, texts, first_with_text: originals }
}

// What two copies of a message may have in common.
type Likeness = original(Size) | minute(SenderId?, Minute)

// Also takes the letters of one minute for copies. A copy of a copy is one too.
pub fn Copies.or_by_minute(self, letters: [Letter]) -> Copies {
  proved require @originals.size == letters.size
  claim result.joins_minutes(letters)
  claim every i in 0..letters.size {
    every j in 0..letters.size {
      if @originals[i] == @originals[j] { result.originals[i] == result.originals[j] }
    }
  }

  originals = linked_ids(List.filled_by(letters.size, at => {
    letters[at].minutes.map(minute => Likeness.minute(letters[at].sender, minute))
      + [Likeness.original(@originals[at])]
  }))

  Copies { ..self, originals }
}

pub fn Copies.are_copies(self, one: Int, other: Int) -> Bool {
  @originals[one] == @originals[other]
}

// A letter that holds all of another may be its copy too, with a gateway's warning or a forwarder's
// footer added.
pub fn Copies.may_be_copies(self, one: Int, other: Int) -> Bool {
  @are_copies(one, other)
    or @texts[one].contains(@texts[other])
    or @texts[other].contains(@texts[one])
}

// Returns whether an earlier letter from the same sender has the same text.
pub fn Copies.is_text_seen_before(self, at: Int) -> Bool { @first_with_text[at] < at }

pub fn Copies.text_size(self, at: Int) -> Size { @texts[at].size }
