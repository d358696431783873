// Evaluates a long expression when nearly all of its inputs are missing and taken as 0. Only the
// paths down to the others are worked through. Each branch beside them has a stand-in, which is a
// constant, or else a shared part that's worked out once for all the branches that are alike.
part of expression

// The uses of the rare inputs are numbered from left to right, and `places` has those of each.
pub type Outline {
  left: Branch,
  right: Branch,
  shared: Map<Size, Branch>,  // one for each of the relation's shared parts, the inner ones first
  places: Places,
  parts: ProofOnly<SharedParts>,
}
  claim @left.is_ready(@places, @parts) and @right.is_ready(@places, @parts)
  claim are_ready(@shared, @places, @parts)

type Places = Index<Size>

// The uses of rare inputs in it are numbered within `start..end`. If they're all 0, the stand-in
// has the same range as the whole.
type Branch { start: Size, end: Size, stand_in: Expression, fork: Fork }

type Fork =
  | plain  // a constant, a shared part or an input that isn't rare
  | rare(Size)
  | unary(Unary, Branch)
  | binary(Operator, Branch, Branch)

pub spec fn is_zero(ranges: [Range?], at: Size) -> Bool {
  ranges.get(at) is some(some(range)) and every x: Ratio { range.holds(x) == (x.top == 0) }
}

// It's an outline of the relation, and each of its rare inputs is usually 0.
pub spec fn Outline.suits(self, relation: Relation, usual: [Range?]) -> Bool {
  @left.whole() == relation.left
    and @right.whole() == relation.right
    and every at, _ in @places.by_key { is_zero(usual, at) }
}

pub fn Outline.new(relation: Relation, rare: Set<Size>) -> Outline {
  claim every usual: List<Range?> {
    if every at in rare { is_zero(usual, at) } { result.suits(relation, usual) }
  }

  var outliner = Outliner { rare, stand_ins: StandIns { parts: relation.parts } }
  left = outliner.branch(relation.left)
  right = outliner.branch(relation.right)
  Outline {
    left,
    right,
    shared: outliner.shared,
    places: outliner.places,
    parts: proof_only(outliner.stand_ins.parts),
  }
}

// Returns the ranges of the left side and the right.
fn Outline.sides(self, ranges: InputRanges) -> (Range?, Range?) {
  proved require every at, _ in @places.by_key { is_zero(ranges.usual.value, at) }
  claim @left.whole().has_range(result.0, ranges.list())
  claim @right.whole().has_range(result.1, ranges.list())

  found = places_found(@places, ranges)
  prove every at: Size, place: Size {
    if @places.has(at, place) { found.has(place) or is_zero(ranges.list(), at) }
  }

  var worked: Worked = Map()
  for at, branch in @shared {
    invariant is_right(worked, @parts, ranges.list())

    range = branch.range(ranges, found, @parts, edit worked)
    worked[at] = range
  }

  left = @left.range(ranges, found, @parts, edit worked)
  (left, @right.range(ranges, found, @parts, edit worked))
}

// Returns, in order, each use of a rare input that may not be 0.
fn places_found(places: Places, ranges: InputRanges) -> List<Size> {
  claim result.is_sorted()
  claim every at: Size, place: Size {
    if places.has(at, place) and ranges.found.has(at) { result.has(place) }
  }

  var found = List<Size>()
  for at, _ in ranges.found { found.extend(places.under(at)) }
  found.sort()
  found
}

fn has_any_within(found: [Size], start: Size, end: Size) -> Bool {
  proved require found.is_sorted()
  claim result or every place in found { place < start or place >= end }

  found.get(found.partition_point(place => place < start)) is some(next) and next < end
}

fn Branch.range(
  self,
  ranges: InputRanges,
  found: [Size],
  parts: ProofOnly<SharedParts>,
  edit worked: Worked,
) -> Range? {
  proved require @is_sound() and @draws_on(parts) and is_right(worked, parts, ranges.list())
  proved require found.is_sorted() and @is_zero_but(found, ranges.list())
  claim @whole().has_range(result, ranges.list()) and is_right(worked, parts, ranges.list())

  if not has_any_within(found, @start, @end) {
    proof stands_in(self, ranges.list())
    return @stand_in.range(ranges, parts, edit worked)
  }

  proof can_be_by_operands(@whole(), ranges.list())
  match @fork {
    :plain => @stand_in.range(ranges, parts, edit worked)
    :rare(at) => ranges.of_input(at)
    :unary(unary, operand) => unary.apply(try operand.range(ranges, found, parts, edit worked))
    :binary(operator, a, b) => {
      first = try a.range(ranges, found, parts, edit worked)
      operator.apply(first, try b.range(ranges, found, parts, edit worked))
    }
  }
}

type Outliner {
  rare: read Set<Size>,
  stand_ins: StandIns,
  count: Size = 0,  // how many uses of rare inputs have been numbered
  places: Places = Index {},
  shared: Map<Size, Branch> = Map(),
}

fn Outliner.branch(edit self, whole: Expression) -> Branch {
  proved require @is_right() and whole.draws_on(@stand_ins.parts)
  claim @is_right() and @extends(old self)
  claim result.whole() == whole and result.is_ready(@places, @stand_ins.parts)
  claim result.start == old @count and result.end == @count

  start = @count
  (stand_in, fork): (Expression, Fork) = match whole {
    :input(at) if @rare.has(at) => {
      @places.add(at, start)
      @count += 1
      (:constant(Fraction.whole(0)), :rare(at))
    }
    :constant(_) | :input(_) => (whole, :plain)
    :shared(at, part) => {
      if not @shared.has(at) {
        inner = @branch(part.value)
        @shared[at] = inner
      }

      (whole, :plain)
    }
    :unary(unary, operand) => {
      a = @branch(operand)
      (@stand_ins.shortened(:unary(unary, a.stand_in)), :unary(unary, a))
    }
    :binary(operator, first, second) => {
      a = @branch(first)
      b = @branch(second)
      (@stand_ins.shortened(:binary(operator, a.stand_in, b.stand_in)), :binary(operator, a, b))
    }
  }

  Branch { start, end: @count, stand_in, fork }
}

// A relation's shared parts, followed by the stand-ins that aren't constants.
type StandIns { parts: SharedParts, numbers: Map<Form, Size> = Map() }

// An expression with only the number of each shared part, so that it's quick to compare.
type Form =
  | constant(Fraction)
  | input(Size)
  | unary(Unary, Form)
  | binary(Operator, Form, Form)
  | shared(Size)

fn Expression.form(self) -> Form {
  claim is_form_of(result, self)

  match self {
    :constant(number) => :constant(number)
    :input(at) => :input(at)
    :unary(unary, operand) => :unary(unary, operand.form())
    :binary(operator, a, b) => :binary(operator, a.form(), b.form())
    :shared(at, _) => :shared(at)
  }
}

// Returns a constant or a shared part that has the same range.
fn StandIns.shortened(edit self, expression: Expression) -> Expression {
  proved require @is_right() and expression.draws_on(@parts)
  claim @is_right() and @extends(old self)
  claim is_short_for(result, expression) and result.draws_on(@parts)

  if expression.folded() is some(range) {
    proof is_constant(expression, range)
    return :constant(range.low)
  }

  form = expression.form()
  if not @numbers.has(form) {
    @numbers[form] = @parts.size
    @parts.push(Frozen.of(expression))
  }

  at = @numbers[form]
  proof form_is_enough(form, expression, @parts[at].value, @parts)
  proof sharing_changes_nothing(at, @parts[at])
  :shared(at, @parts[at])
}

// Returns the range of one operation on constants.
fn Expression.folded(self) -> Range? {
  claim every ranges: List<Range?> { result is none or @has_range(result, ranges) } by {
    can_be_by_operands(self, ranges)
    match self {
      :unary(_, a) => can_be_by_operands(a, ranges)
      :binary(_, a, b) => {
        can_be_by_operands(a, ranges)
        can_be_by_operands(b, ranges)
      }
      else => {}
    }
  }

  match self {
    :unary(unary, :constant(x)) => unary.apply(Range.exactly(x))
    :binary(operator, :constant(x), :constant(y)) =>
      operator.apply(Range.exactly(x), Range.exactly(y))
    else => none
  }
}
