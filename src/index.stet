// Positions in some list, by the keys that they can be looked up with.

pub data Index<K: Key + Copy + Owned> { by_key: Map<K, List<Size>> = Map() }

pub spec fn Index.has(self, key: K, at: Int) -> Bool {
  @by_key.get(key) is some(own) and own.has(at)
}

pub fn Index.add(edit self, key: K, position: Size) {
  claim every other: K, at: Size {
    @has(other, at) == ((old self).has(other, at) or (at == position and other == key))
  }

  @by_key.get_or_insert(key, []).push(position)
}

pub fn Index.add_under_each(edit self, keys: [K], position: Size) {
  claim every key: K, at: Size {
    @has(key, at) == ((old self).has(key, at) or (at == position and keys.has(key)))
  }

  for added in keys { @add(added, position) }
}

// Returns the key's positions, in the order that they were added.
pub fn Index.under(self, key: K) -> [Size] {
  from self
  claim every at: Size { result.has(at) == @has(key, at) }

  @by_key.get(key) else []
}

test "a position is found under each of its keys, and no other" {
  var index = Index<Text> {}
  index.add("a", 0)
  index.add_under_each(["a", "b"], 1)
  expect index.under("a") == [0, 1] and index.under("b") == [1] and index.under("c").is_empty()
}
