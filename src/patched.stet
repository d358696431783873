// A long list that's kept as its few differences from another, so that making one takes no time for
// the items that are as usual.

pub data Patched<T: Owned> { usual: Frozen<List<T>>, changes: Map<Size, T> }

pub spec fn Patched.list(self) -> List<T> {
  opaque

  claim result.size == @usual.size
  claim every at in 0..result.size { result[at] == (@changes.get(at) else @usual[at]) }

  range_list(0, @usual.size).map(at => @changes.get(at) else @usual[at])
}

pub fn Patched.at(self, at: Size) -> read T {
  from self
  require at < @usual.size

  @changes.get(at) else @usual[at]
}

test "an item is as usual unless it's changed" {
  numbers = Patched<Int> { usual: Frozen.of([1, 2, 3]), changes: Map.of_pairs([(1, 7)]) }
  expect List.filled_by(3, at => numbers.at(at)) == [1, 7, 3]
}
