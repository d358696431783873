// What the tests of expressions and of conditions share.
import ./expression { Inputs }
import ./range { Range }

pub fn looked_up(ranges: [Range?]) -> Inputs {
  var changes = Map<Size, Range?>()
  for at, range in ranges { changes[at] = range }
  Inputs { usual: Frozen.of(List<Range?>.filled(ranges.size, none)), changes }
}
