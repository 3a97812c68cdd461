// Finds the items of a list that share a key, such as the messages that share an ID.

pub spec fn is_ascending(positions: [Size]) -> Bool {
  every j in 0..positions.size {
    every i in 0..j { positions[i] < positions[j] }
  }
}

// Returns each key's positions in ascending order. An item with no key is left out.
pub fn positions_by<T, K: Key + Copy>(items: [T], key_of: fn(T) -> K?) -> Map<K, List<Size>> {
  claim every key, positions in result {
    every at in positions { at < items.size and key_of(items[at]) == key }
  }

  claim every at in 0..items.size {
    if key_of(items[at]) is some(key) { result.get(key) is some(positions) and positions.has(at) }
  }

  claim every _, positions in result { is_ascending(positions) }

  var by_key = Map<K, List<Size>>()
  for at, item in items {
    invariant every key, positions in by_key {
      is_ascending(positions)
        and every done in positions { done < at and key_of(items[done]) == key }
    }

    if key_of(item) is some(key) { by_key.get_or_insert(key, []).push(at) }
  }

  by_key
}
