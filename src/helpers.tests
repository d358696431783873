// What the tests of expressions and of conditions share.
import ./inputs { Inputs }
import ./range { Range }

pub fn looked_up(ranges: [Range?]) -> Inputs {
  var found = Map<Size, Range?>()
  for at, range in ranges { found[at] = range }
  Inputs { usual: Frozen.of(List<Range?>.filled(ranges.size, none)), found }
}
