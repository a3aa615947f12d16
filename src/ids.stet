// Gives equal values the same number, so that long ones aren't copied or compared again and again.
import graph { UnionFind }

// Returns for each value the index of the first that's equal to it.
pub fn ids_of<T: Key + Copy>(values: [T]) -> List<Size> {
  claim result.size == values.size
  claim every i in 0..values.size {
    every j in 0..values.size { (result[i] == result[j]) == (values[i] == values[j]) }
  }

  var first_seen = Map<T, Size>(), ids = List<Size>()
  for at, value in values {
    invariant ids.size == at
    invariant every key, first in first_seen { first < at and values[first] == key }
    invariant every i, id in ids { first_seen.get(values[i]) == id }

    ids.push(first_seen.get_or_insert(value, at))
  }

  ids
}

expect ids_of([7, 8, 7, 9, 8]) == [0, 1, 0, 3, 1]

// Gives two lists the same number if they share a value, or other lists link them that way.
pub fn linked_ids<T: Key + Copy>(lists: [List<T>]) -> List<Size> {
  claim result.size == lists.size
  claim every i in 0..lists.size {
    every j in 0..lists.size {
      every value in lists[i] {
        if lists[j].has(value) { result[i] == result[j] }
      }
    }
  }

  var first_seen = Map<T, Size>(), sets = UnionFind.new()
  for at, list in lists {
    for done, value in list {
      invariant every i in 0..at { are_joined(lists[i], i, first_seen, sets) }
      invariant are_joined(list[..done], at, first_seen, sets)

      _ = sets.union(first_seen.get_or_insert(value, at), at)
    }
  }

  spec joined = sets
  var ids = List<Size>()
  for at in 0..lists.size {
    invariant ids.size == at and sets.has_same_roots(joined)
    invariant every i, id in ids { id == joined.smallest_in_set(i) }

    ids.push(sets.find(at))
  }

  ids
}

// Says whether the list `at` is in one set with the first list that has each of its values.
spec fn are_joined<T: Key + Copy>(
  values: [T],
  at: Int,
  first_seen: Map<T, Size>,
  sets: UnionFind,
) -> Bool {
  every value in values {
    first_seen.get(value) is some(first) and sets.smallest_in_set(first) == sets.smallest_in_set(at)
  }
}

expect linked_ids<Int>([[7], [8], [], [9], [8, 7], []]) == [0, 0, 2, 3, 0, 5]
