// Finds which of some passages their senders repeat, anywhere in another message.
import ./lines { Line }
import ./signatures { Letter, key_of }

// Some of one letter's lines in a row. `start` and `end` are positions among that letter's lines.
pub data Passage { letter: Size, start: Size, end: Size }

pub fn Passage.lines_in(self, letters: [Letter]) -> [Size] { letters[@letter].lines[@start..@end] }

spec fn Passage.is_in(self, letters: [Letter]) -> Bool {
  @letter < letters.size and @start <= @end <= letters[@letter].lines.size
}

// Says whether a letter with different text from the same known sender has the passage too.
pub spec fn Passage.is_repeated(self, letters: [Letter], lines: [Line]) -> Bool {
  @is_in(letters) and letters[@letter].sender is not none and any other: Passage {
    other.is_in(letters)
      and letters[other.letter].sender == letters[@letter].sender
      and key_of(letters[other.letter].lines, lines) != key_of(letters[@letter].lines, lines)
      and key_of(other.lines_in(letters), lines) == key_of(@lines_in(letters), lines)
  }
}

// Returns those of the wanted passages that are repeated.
pub fn repeated(wanted: [Passage], letters: [Letter], lines: [Line]) -> Set<Passage> {
  claim every passage in result { passage.is_repeated(letters, lines) }

  sender_ids = ids_of(letters.map(letter => letter.sender))
  text_ids = ids_of(letters.map(letter => key_of(letter.lines, lines)))
  sightings = search(wanted, letters, lines, sender_ids, text_ids)
  var found = Set<Passage>()
  for at, passage in wanted {
    if letters[passage.letter].sender is none { continue }

    // The search goes by hashes, so what it found is only a proposal.
    for other in sightings[at] {
      if sender_ids[other.letter] == sender_ids[passage.letter]
          and text_ids[other.letter] != text_ids[passage.letter]
          and key_of(other.lines_in(letters), lines) == key_of(passage.lines_in(letters), lines) {
        found.add(passage)
      }
    }
  }

  found
}

// Gives equal values the same number, so that long ones aren't compared again and again.
fn ids_of<T: Key + Copy>(values: [T]) -> List<Size> {
  claim result.size == values.size
  claim every i in 0..values.size {
    every j in 0..values.size { (result[i] == result[j]) == (values[i] == values[j]) }
  }

  var first_seen = Map<T, Size>(), ids = List<Size>()
  for at, value in values {
    invariant ids.size == at
    invariant every key, first in first_seen { first < at and values[first] == key }
    invariant every i, id in ids { first_seen.get(values[i]) == id }

    ids.push(first_seen.get_or_insert(value, at))
  }

  ids
}

// The size and the hash of a key.
data Digest { size: Size, hash: u64 }

const hash_base: u64 = 0x100_0000_01b3

// Returns a digest of the key of the first n lines, for each n from 0.
fn running_digests(own: [Size], lines: [Line]) -> List<Digest> {
  var digest = Digest { size: 0, hash: 0 }
  var digests: List<Digest> = [digest]
  for line in own {
    for byte in key_of([line], lines).bytes {
      digest = Digest { size: digest.size + 1, hash: digest.hash *% hash_base +% u64(byte) }
    }

    digests.push(digest)
  }

  digests
}

// Returns what a hash is multiplied by when this many bytes are added after it.
fn shift_for(size: Size) -> u64 {
  var shift: u64 = 1
  for _ in 0..size { shift = shift *% hash_base }
  shift
}

// Returns for each wanted passage those with its sender and its digest, one from each of up to two
// different texts. A letter is gone over once for each size that's wanted of its sender.
fn search(
  wanted: [Passage],
  letters: [Letter],
  lines: [Line],
  sender_ids: [Size],
  text_ids: [Size],
) -> List<List<Passage>> {
  targets = wanted.map(passage => {
    digests = running_digests(passage.lines_in(letters), lines)
    (sender_ids[passage.letter], digests[digests.size - 1])
  })

  var seen = Map<(Size, Digest), List<Passage>>(), shifts = Map<Size, Map<Size, u64>>()
  for (sender, digest) in targets {
    seen[(sender, digest)] = []
    shifts.get_or_insert(sender, Map()).put(digest.size, shift_for(digest.size))
  }

  for at, letter in letters {
    sizes = shifts.get(sender_ids[at]) else continue
    upto = running_digests(letter.lines, lines)
    for size, shift in sizes {
      var end: Size = 0
      for start in 0..letter.lines.size {
        while end < upto.size and (end <= start or upto[end].size - upto[start].size < size) {
          end += 1
        }

        if end == upto.size { break }
        if upto[end].size - upto[start].size > size { continue }

        digest = Digest { size, hash: upto[end].hash -% upto[start].hash *% shift }
        edit alike = seen.get((sender_ids[at], digest)) else continue
        if alike.size < 2 and alike.all(other => text_ids[other.letter] != text_ids[at]) {
          alike.push(Passage { letter: at, start, end })
        }
      }
    }
  }

  targets.map(target => seen.get(target) else panic("every target was added"))
}
