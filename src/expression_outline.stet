// Evaluates a long expression when nearly all of its inputs are missing and taken as 0. Only the
// paths down to the others are worked through. Each branch beside them has a stand-in, which is a
// constant, or else a shared part that's worked out once for all the branches that are alike.
part of expression

// The uses of the rare inputs are numbered from left to right, and `places` has those of each.
pub type Outline {
  left: Branch,
  right: Branch,
  shared: Map<Size, Branch>,  // one for each of the relation's shared parts, the inner ones first
  places: Map<Size, List<Size>>,
  parts: ProofOnly<SharedParts>,
}

// The uses of rare inputs in it are numbered within `start..end`. If they're all 0, the stand-in
// has the same range as the whole.
type Branch { start: Size, end: Size, stand_in: Expression, fork: Fork }

type Fork =
  | plain  // a constant, a shared part or an input that isn't rare
  | rare(Size)
  | unary(Unary, Branch)
  | binary(Operator, Branch, Branch)

// `rare` are inputs that are usually 0.
pub fn Outline.new(relation: Relation, rare: Set<Size>) -> Outline {
  var outliner = Outliner { rare, stand_ins: StandIns { parts: relation.parts } }
  left = outliner.branch(relation.left)
  right = outliner.branch(relation.right)
  Outline {
    left,
    right,
    shared: outliner.shared,
    places: outliner.places,
    parts: proof_only(outliner.stand_ins.parts),
  }
}

// Returns the ranges of the left side and the right.
fn Outline.sides(self, inputs: Inputs) -> (Range?, Range?) {
  var found = List<Size>()
  for at, _ in inputs.found { found.extend(@places.get(at) else continue) }
  found.sort()

  var worked: Worked = Map()
  for at, branch in @shared {
    range = branch.range(inputs, found, @parts, edit worked)
    worked[at] = range
  }

  left = @left.range(inputs, found, @parts, edit worked)
  (left, @right.range(inputs, found, @parts, edit worked))
}

// `found` has, in order, each use of a rare input that may not be 0.
fn Branch.range(
  self,
  inputs: Inputs,
  found: [Size],
  parts: ProofOnly<SharedParts>,
  edit worked: Worked,
) -> Range? {
  next = found.partition_point(place => place < @start)
  if next == found.size or found[next] >= @end {
    return @stand_in.range(inputs, parts, edit worked)
  }

  match @fork {
    :plain => @stand_in.range(inputs, parts, edit worked)
    :rare(at) => inputs.range(at)
    :unary(unary, operand) => unary.apply(try operand.range(inputs, found, parts, edit worked))
    :binary(operator, a, b) => {
      first = try a.range(inputs, found, parts, edit worked)
      operator.apply(first, try b.range(inputs, found, parts, edit worked))
    }
  }
}

type Outliner {
  rare: read Set<Size>,
  stand_ins: StandIns,
  count: Size = 0,  // how many uses of rare inputs have been numbered
  places: Map<Size, List<Size>> = Map(),
  shared: Map<Size, Branch> = Map(),
}

fn Outliner.branch(edit self, whole: Expression) -> Branch {
  start = @count
  (stand_in, fork): (Expression, Fork) = match whole {
    :input(at) if @rare.has(at) => {
      @places.get_or_insert(at, []).push(start)
      @count += 1
      (:constant(Fraction.whole(0)), :rare(at))
    }
    :constant(_) | :input(_) => (whole, :plain)
    :shared(at, part) => {
      if not @shared.has(at) {
        inner = @branch(part.value)
        @shared[at] = inner
      }

      (whole, :plain)
    }
    :unary(unary, operand) => {
      a = @branch(operand)
      (@stand_ins.shortened(:unary(unary, a.stand_in)), :unary(unary, a))
    }
    :binary(operator, first, second) => {
      a = @branch(first)
      b = @branch(second)
      (@stand_ins.shortened(:binary(operator, a.stand_in, b.stand_in)), :binary(operator, a, b))
    }
  }

  Branch { start, end: @count, stand_in, fork }
}

// A relation's shared parts, followed by the stand-ins that aren't constants.
type StandIns { parts: SharedParts, numbers: Map<Form, Size> = Map() }

// An expression with only the number of each shared part, so that it's quick to compare.
type Form =
  | constant(Fraction)
  | input(Size)
  | unary(Unary, Form)
  | binary(Operator, Form, Form)
  | shared(Size)

fn Expression.form(self) -> Form {
  match self {
    :constant(number) => :constant(number)
    :input(at) => :input(at)
    :unary(unary, operand) => :unary(unary, operand.form())
    :binary(operator, a, b) => :binary(operator, a.form(), b.form())
    :shared(at, _) => :shared(at)
  }
}

// Returns a constant or a shared part that has the same range.
fn StandIns.shortened(edit self, expression: Expression) -> Expression {
  if expression.folded() is some(number) { return :constant(number) }

  form = expression.form()
  if not @numbers.has(form) {
    @numbers[form] = @parts.size
    @parts.push(Frozen.of(expression))
  }

  at = @numbers[form]
  :shared(at, @parts[at])
}

// Returns what one operation on constants comes to.
fn Expression.folded(self) -> Fraction? {
  match self {
    :unary(unary, :constant(x)) => unary.apply(Range.exactly(x))?.low
    :binary(operator, :constant(x), :constant(y)) =>
      operator.apply(Range.exactly(x), Range.exactly(y)).low
    else => none
  }
}
