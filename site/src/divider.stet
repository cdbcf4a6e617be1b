// Divides turns, and remembers its last answer for each bracket.
//
// Copies can make a turn hundreds of digits long, and under a star, the brackets that are nested
// deep inside are asked about the very same turn up to 2,000 times in a row.
import ./count { Count }
import ./node { Source }

pub type Divider { answers: Map<Source, Answer> = Map() }

type Answer { turn: Count, divisor: Int, quotient: Count, remainder: Int }
  claim @divisor > 0
  claim @quotient.value() == @turn.value() / @divisor and @remainder == @turn.value() % @divisor

pub fn Divider.new() -> Divider { Divider {} }

// Returns the quotient and the remainder.
pub fn Divider.divide(edit self, turn: Count, divisor: Int, asker: Source) -> (Count, Int) {
  require divisor > 0
  claim result.0.value() == turn.value() / divisor and result.1 == turn.value() % divisor

  if divisor == 1 { return (turn, 0) }
  if turn.to_int() is not none { return turn.divided_by(divisor) }
  if @answers.get(asker) is some(last) and last.divisor == divisor and last.turn == turn {
    return (last.quotient, last.remainder)
  }

  (quotient, remainder) = turn.divided_by(divisor)
  @answers[asker] = Answer { turn, divisor, quotient, remainder }
  (quotient, remainder)
}
