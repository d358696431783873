// What the tests of numbers, ranges, expressions and conditions share.
import ./fraction { Fraction }
import ./input_ranges { InputRanges }
import ./range { Range }

pub fn number(text: Str) -> Fraction { (fraction.parse(text) else panic("that's a number")).number }

// The range of a whole number that's rounded to 1.
pub fn about(n: Int) -> Range? { Range.rounded(Fraction.whole(n), Fraction.whole(1)) }

pub fn looked_up(ranges: [Range?]) -> InputRanges {
  var found = Map<Size, Range?>()
  for at, range in ranges { found[at] = range }
  InputRanges { usual: Frozen.of(List<Range?>.filled(ranges.size, none)), found }
}
