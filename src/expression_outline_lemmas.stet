// Why an outline gives the same ranges as its relation, for the proofs in expression_outline.stet.
part of expression

spec fn are_alike(a: Expression, b: Expression, ranges: [Range?]) -> Bool {
  a.needs_missing(ranges) == b.needs_missing(ranges)
    and a.can_divide_by_zero(ranges) == b.can_divide_by_zero(ranges)
    and every z: Ratio { a.can_be(z, ranges) == b.can_be(z, ranges) }
}

spec fn is_short_for(short: Expression, long: Expression) -> Bool {
  opaque
  every ranges: List<Range?> { are_alike(short, long, ranges) }
}

// The expression that the branch was made from.
spec fn Branch.whole(self) -> Expression {
  match @fork {
    :plain => @stand_in
    :rare(at) => :input(at)
    :unary(unary, operand) => :unary(unary, operand.whole())
    :binary(operator, a, b) => :binary(operator, a.whole(), b.whole())
  }
}

// The branch has a use of this rare input, with this number.
spec fn Branch.has_use(self, at: Size, place: Size) -> Bool {
  match @fork {
    :plain => false
    :rare(own) => own == at and place == @start
    :unary(_, operand) => operand.has_use(at, place)
    :binary(_, a, b) => a.has_use(at, place) or b.has_use(at, place)
  }
}

spec fn Branch.shares(self, at: Size, part: Frozen<Expression>) -> Bool {
  @stand_in.shares(at, part) or match @fork {
    :plain | :rare(_) => false
    :unary(_, operand) => operand.shares(at, part)
    :binary(_, a, b) => a.shares(at, part) or b.shares(at, part)
  }
}

spec fn Branch.draws_on(self, parts: [Frozen<Expression>]) -> Bool {
  every at: Size, part: Frozen<Expression> {
    if @shares(at, part) { parts.get(at) == part }
  }
}

spec fn Branch.is_sound(self) -> Bool {
  (every at: Size, place: Size {
    if @has_use(at, place) { @start <= place < @end }
  })
    and match @fork {
      :plain => true
      :rare(_) => @stand_in is :constant(zero) and zero.value().top == 0
      :unary(unary, a) => a.is_sound() and is_short_for(@stand_in, :unary(unary, a.stand_in))
      :binary(operator, a, b) => a.is_sound()
        and b.is_sound()
        and is_short_for(@stand_in, :binary(operator, a.stand_in, b.stand_in))
    }
}

spec fn Branch.is_ready(self, places: Places, parts: [Frozen<Expression>]) -> Bool {
  @is_sound() and @draws_on(parts) and every at: Size, place: Size {
    if @has_use(at, place) { places.has(at, place) }
  }
}

spec fn are_ready(shared: Map<Size, Branch>, places: Places, parts: [Frozen<Expression>]) -> Bool {
  every at, branch in shared {
    branch.is_ready(places, parts) and parts.get(at) is some(part) and part.value == branch.whole()
  }
}

// Each of the branch's uses is among those found, or else is 0.
spec fn Branch.is_zero_but(self, found: [Size], ranges: [Range?]) -> Bool {
  every at: Size, place: Size {
    if @has_use(at, place) { found.has(place) or is_zero(ranges, at) }
  }
}

spec fn Outliner.is_right(self) -> Bool {
  @stand_ins.is_right()
    and are_ready(@shared, @places, @stand_ins.parts)
    and every at, _ in @places.by_key { @rare.has(at) }
}

spec fn Outliner.extends(self, before: Outliner) -> Bool {
  identical(@rare, before.rare)
    and @count >= before.count
    and @stand_ins.extends(before.stand_ins)
    and every at: Size, place: Size {
      if before.places.has(at, place) { @places.has(at, place) }
    }
}

spec fn StandIns.is_right(self) -> Bool {
  every form, at in @numbers {
    @parts.get(at) is some(part) and part.draws_on(@parts) and is_form_of(form, part.value)
  }
}

spec fn StandIns.extends(self, before: StandIns) -> Bool {
  every at, part in before.parts { @parts.get(at) == part }
}

spec fn is_form_of(form: Form, expression: Expression) -> Bool {
  match expression {
    :constant(number) => form == :constant(number)
    :input(at) => form == :input(at)
    :unary(unary, operand) => form is :unary(own, x) and own == unary and is_form_of(x, operand)
    :binary(operator, a, b) =>
      form is :binary(own, x, y) and own == operator and is_form_of(x, a) and is_form_of(y, b)
    :shared(at, _) => form == :shared(at)
  }
}

proof fn form_is_enough(form: Form, a: Expression, b: Expression, parts: [Frozen<Expression>]) {
  require is_form_of(form, a), is_form_of(form, b), a.draws_on(parts), b.draws_on(parts)
  claim a == b

  match (form, a, b) {
    (:unary(_, x), :unary(_, p), :unary(_, q)) => form_is_enough(x, p, q, parts)
    (:binary(_, x, y), :binary(_, p, r), :binary(_, q, s)) => {
      form_is_enough(x, p, q, parts)
      form_is_enough(y, r, s, parts)
    }
    else => {}
  }
}

proof fn sharing_changes_nothing(at: Size, part: Frozen<Expression>) {
  claim is_short_for(:shared(at, part), part.value)
}

proof fn is_constant(expression: Expression, range: Range) {
  require every ranges: List<Range?> { expression.has_range(range, ranges) }
  claim is_short_for(:constant(range.low), expression)

  stays_exact(expression, range, [])
}

proof fn stands_in(branch: Branch, ranges: [Range?]) {
  require branch.is_sound(), branch.is_zero_but([], ranges)
  claim are_alike(branch.stand_in, branch.whole(), ranges)

  can_be_by_operands(branch.whole(), ranges)
  match branch.fork {
    :plain => {}
    :rare(at) => can_be_by_operands(branch.stand_in, ranges)
    :unary(unary, a) => {
      stands_in(a, ranges)
      can_be_by_operands(:unary(unary, a.stand_in), ranges)
    }
    :binary(operator, a, b) => {
      stands_in(a, ranges)
      stands_in(b, ranges)
      can_be_by_operands(:binary(operator, a.stand_in, b.stand_in), ranges)
    }
  }
}
