// Finds which of some passages their senders repeat, anywhere in another message.
import ./copies { Copies, have_same_text }
import ./letters { Letter, Passage, SenderId, key_of }
import ./lines { Line }

// Says whether a letter with different text from the same known sender has the passage too.
pub spec fn is_repeated(passage: Passage, letters: [Letter], lines: [Line]) -> Bool {
  passage.is_in(letters) and letters[passage.letter].sender is not none and any other: Passage {
    other.is_in(letters)
      and letters[other.letter].sender == letters[passage.letter].sender
      and not have_same_text(letters[other.letter], letters[passage.letter], lines)
      and key_of(other.lines_in(letters), lines) == key_of(passage.lines_in(letters), lines)
  }
}

// Returns those of the wanted passages that are repeated.
pub fn repeated(
  wanted: [Passage],
  letters: [Letter],
  copies: Copies,
  lines: [Line],
) -> Set<Passage> {
  proved require copies.joins_texts(letters, lines)
  claim every passage in result { is_repeated(passage, letters, lines) }

  sightings = search(wanted, letters, copies, lines)
  var found = Set<Passage>()
  for at, passage in wanted {
    if letters[passage.letter].sender is none { continue }

    // The search goes by hashes, so what it found is only a proposal.
    for other in sightings[at] {
      if letters[other.letter].sender == letters[passage.letter].sender
          and not copies.are_copies(other.letter, passage.letter)
          and key_of(other.lines_in(letters), lines) == key_of(passage.lines_in(letters), lines) {
        found.add(passage)
      }
    }
  }

  found
}

// The size and the hash of a key.
data Digest { size: Size, hash: u64 }

const hash_base: u64 = 0x100_0000_01b3

// Returns a digest of the key of the first n lines, for each n from 0.
fn running_digests(own: [Size], lines: [Line]) -> List<Digest> {
  var digest = Digest { size: 0, hash: 0 }
  var digests: List<Digest> = [digest]
  for line in own {
    for byte in key_of([line], lines).bytes {
      digest = Digest { size: digest.size + 1, hash: digest.hash *% hash_base +% u64(byte) }
    }

    digests.push(digest)
  }

  digests
}

// Returns what a hash is multiplied by when this many bytes are added after it.
fn shift_for(size: Size) -> u64 {
  var shift: u64 = 1
  for _ in 0..size { shift = shift *% hash_base }
  shift
}

// Returns for each wanted passage those with its sender and its digest, one from each of up to two
// different texts. A letter is gone over once for each size that's wanted of its sender.
fn search(
  wanted: [Passage],
  letters: [Letter],
  copies: Copies,
  lines: [Line],
) -> List<List<Passage>> {
  targets = wanted.map(passage => {
    digests = running_digests(passage.lines_in(letters), lines)
    (letters[passage.letter].sender, digests[digests.size - 1])
  })

  var seen = Map<(SenderId?, Digest), List<Passage>>(), shifts = Map<SenderId?, Map<Size, u64>>()
  for (sender, digest) in targets {
    seen[(sender, digest)] = []
    shifts.get_or_insert(sender, Map()).put(digest.size, shift_for(digest.size))
  }

  for at, letter in letters {
    sizes = shifts.get(letter.sender) else continue
    upto = running_digests(letter.lines, lines)
    for size, shift in sizes {
      var end: Size = 0
      for start in 0..letter.lines.size {
        while end < upto.size and (end <= start or upto[end].size - upto[start].size < size) {
          end += 1
        }

        if end == upto.size { break }
        if upto[end].size - upto[start].size > size { continue }

        digest = Digest { size, hash: upto[end].hash -% upto[start].hash *% shift }
        edit alike = seen.get((letter.sender, digest)) else continue
        if alike.size < 2 and alike.all(other => not copies.are_copies(other.letter, at)) {
          alike.push(Passage { letter: at, start, end })
        }
      }
    }
  }

  targets.map(target => seen.get(target) else panic("every target was added"))
}
