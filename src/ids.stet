// Gives equal values the same number, so that long ones aren't copied or compared again and again.

pub fn ids_of<T: Key + Copy>(values: [T]) -> List<Size> {
  claim result.size == values.size
  claim every i in 0..values.size {
    every j in 0..values.size { (result[i] == result[j]) == (values[i] == values[j]) }
  }

  var first_seen = Map<T, Size>(), ids = List<Size>()
  for at, value in values {
    invariant ids.size == at
    invariant every key, first in first_seen { first < at and values[first] == key }
    invariant every i, id in ids { first_seen.get(values[i]) == id }

    ids.push(first_seen.get_or_insert(value, at))
  }

  ids
}

expect ids_of([7, 8, 7, 9, 8]) == [0, 1, 0, 3, 1]
