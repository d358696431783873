// The ranges of a check's inputs in one group. Only those that were looked up are kept, so that a
// group takes no time for the figures that it doesn't have.
import ./fraction { Fraction }
import ./range { Range }

// A range is none if it's unknown. `usual` has one for every input, and `found` overrules it.
pub data InputRanges { usual: Frozen<List<Range?>>, found: Map<Size, Range?> }

pub spec fn InputRanges.list(self) -> List<Range?> {
  opaque

  claim result.size == @usual.size
  claim every at in 0..result.size { result[at] == (@found.get(at) else @usual[at]) }

  range_list(0, @usual.size).map(at => @found.get(at) else @usual[at])
}

pub fn InputRanges.of_input(self, at: Size) -> read Range? {
  from self
  require at < @usual.size
  claim result == @list()[at]

  @found.get(at) else @usual[at]
}

test "an input that's found to be unknown doesn't get its usual range" {
  zero: Range? = Range.exactly(Fraction.whole(0))
  ranges = InputRanges { usual: Frozen.of([zero, zero]), found: Map.of_pairs([(1, none)]) }
  expect ranges.of_input(0) == zero and ranges.of_input(1) is none
}
