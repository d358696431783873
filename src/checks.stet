// Checks as they're written, before they meet any figures.
import ./expression { Operator, Unary }
import ./fraction { Fraction }
import ./range { Comparison }

// `[sector = banks]`, or `[sector = none]` for a figure without that dimension.
pub data Override { dimension: Text, value: Text? }

// Names one figure in each group.
pub data Reference { item: Text, overrides: List<Override> = [], is_zero_if_missing: Bool = false }

// A difference is a sum with a negated operand, and a quotient is a product with a reciprocal.
pub type Formula =
  | constant(Fraction)
  | figure(Reference)
  | unary(Unary, Formula)
  | combined(Operator, List<Formula>)

// `text` is the condition as it was written.
pub data Check { name: Text, text: Text, left: Formula, comparison: Comparison, right: Formula }
