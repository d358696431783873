// What the tests of expressions and of conditions share.
import ./input_ranges { InputRanges }
import ./range { Range }

pub fn looked_up(ranges: [Range?]) -> InputRanges {
  var found = Map<Size, Range?>()
  for at, range in ranges { found[at] = range }
  InputRanges { usual: Frozen.of(List<Range?>.filled(ranges.size, none)), found }
}
