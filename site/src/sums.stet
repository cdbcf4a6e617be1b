// The sums under an explanation, which work a piece's start and length out from its trail.
import ./fraction { Fraction }
import ./span { whole_cycle }
import ./trail { Level }

// How much later each level's step starts than the one above it.
fn delays(levels: [Level]) -> List<Fraction> {
  var outer = whole_cycle, found = List<Fraction>()
  for level in levels {
    span = level.span
    found.push(Fraction(span.from - outer.from * (span.parts / outer.parts), span.parts))
    outer = span
  }

  found
}

// The start as a sum of each level's delay, such as "1/2 + 1/8 = 5/8", if it has several terms.
pub fn start_as_sum(levels: [Level]) -> Text? {
  terms = delays(levels).filter(delay => delay.numerator > 0)
  if terms.size < 2 { return none }
  "{terms.map(delay => "{delay}").join(" + ")} = {(try levels.last()).span.start()}"
}

// The full length as a row of divisions, weights and slowings, such as "1 × 2 ÷ 3 = 2/3", if there
// are several.
pub fn length_as_divisions(levels: [Level]) -> Text? {
  var terms = List<Text>()
  for level in levels {
    node = level.node
    factor = if node.shape is :sequence(_) { level.cell.weight } else { node.slowing() }
    divisor = node.division(level.turn)
    if divisor > 1 { terms.push("÷ {divisor}") }
    if factor > 1 { terms.push("× {factor}") }
  }

  if terms.size < 2 { return none }
  "1 {terms.join(" ")} = {(try levels.last()).span.full_length()}"
}
