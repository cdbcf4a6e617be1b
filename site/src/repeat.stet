// The repeat length that the page states.
//
// The brackets' period always brings the same sounds back, but they may come back sooner, as in
// <a b a b>. So this tries dividing the period by each of its primes, and listens for a difference.
import ./count { Count }
import ./extent { fits }
import ./fraction { Fraction }
import ./meaning { Event, Frame, events, whole_frame }
import ./node { Node }
import ./pattern { Pattern }
import ./period { comes_round, period, plays_again }
import ./primes { likely_primes }
import ./unfold { Piece, events_of, unfold }

part proofs/repeat

// The search runs at each keystroke, so it stops after about this many pieces, or this many cycles.
const most_pieces_compared = 16_000
const most_cycles_compared = 500

// `is_shortest` is false if the search had to stop before it had ruled out every shorter length.
pub data Repeat { length: Count, is_shortest: Bool, brackets_period: Count }

// All that counts about a hit or a held piece.
spec data Beat {
  name: Text?,
  is_hit: Bool,
  start: (Int, Int),
  length: (Int, Int),
  full_length: (Int, Int),
}

spec fn lowest_terms(numerator: Int, denominator: Int) -> (Int, Int) {
  // Reducing a fraction doesn't change its value, so different times are never taken for the same.
  claim result.0 * denominator == numerator * result.1 and (denominator <= 0 or result.1 > 0)

  is_in_range = 0 <= numerator <= Int.max_value() and 0 < denominator <= Int.max_value()
  common = if is_in_range { numerator.gcd(denominator) } else { 1 }
  (numerator / common, denominator / common)
}

spec fn beat_of(event: Event) -> Beat {
  frame = event.frame
  Beat {
    name: event.name,
    is_hit: event.is_hit(),
    start: lowest_terms(frame.from, frame.parts),
    length: lowest_terms(frame.to - frame.from, frame.parts),
    full_length: lowest_terms(frame.full_size, frame.parts),
  }
}

spec fn beats_in(played: [Event]) -> [Beat] {
  played.filter(event => event.name is not none).map(event => beat_of(event))
}

spec fn beats(root: Node, cycle: Int) -> [Beat] {
  require cycle >= 0

  beats_in(events(root, cycle, whole_frame()))
}

// The two cycles have the same hits and held pieces, with the same starts, lengths and full
// lengths, as many times each.
pub spec fn sound_alike(root: Node, cycle: Int, other: Int) -> Bool {
  cycle >= 0 and other >= 0 and is_permutation(beats(root, cycle), beats(root, other))
}

// This stands for any cycle at all, where an Int would only have 64 bits.
spec data Cycle { number: Int }

pub spec fn repeats_after(root: Node, length: Int) -> Bool {
  length > 0 and every cycle: Cycle {
    if cycle.number >= 0 { sound_alike(root, cycle.number, cycle.number + length) }
  }
}

// However many laps have gone by, a cycle sounds like its place in the first one.
pub proof fn sounds_like_first_lap(root: Node, length: Int, cycle: Int) {
  require repeats_after(root, length), cycle >= 0
  claim sound_alike(root, cycle % length, cycle)
  decreases cycle

  if cycle >= length { sounds_like_first_lap(root, length, cycle - length) }
}

pub fn find_repeat(pattern: Pattern) -> Repeat {
  claim repeats_after(pattern.root, result.length.value())

  // However long the repeat is, the search keeps to its budget. A comparison unfolds two cycles.
  claim unfold.unfold.calls.size <= 2 * most_cycles_compared
  claim unfold.unfold.calls.size * pattern.most_pieces <= 2 * most_pieces_compared

  claim never panics except ["deep recursion"]

  full = period(pattern.root)
  proof period_repeats(pattern.root, full.value())
  budget = min(most_pieces_compared / pattern.most_pieces, most_cycles_compared)
  var length = copy full, allowance = budget
  for prime in likely_primes(pattern.root) {
    invariant allowance >= 0 and unfold.unfold.calls.size == 2 * (budget - allowance)

    loop {
      invariant allowance >= 0 and unfold.unfold.calls.size == 2 * (budget - allowance)

      (shorter, remainder) = length.divided_by(prime)
      if remainder != 0 { break }
      match compare(pattern.root, length, shorter, edit allowance) {
        :alike => length = shorter
        :different => break
        :gave_up => return Repeat { length, is_shortest: false, brackets_period: full }
      }
    }
  }

  Repeat { length, is_shortest: true, brackets_period: full }
}

type Verdict = alike | different | gave_up

// Compares each cycle of a known repeat with the one that's `shorter` after it. Each comparison
// uses up some of the allowance.
fn compare(root: Node, known: Count, shorter: Count, edit allowance: Int) -> Verdict {
  require not shorter.is_zero()
  proved require fits(root, whole_frame()), repeats_after(root, known.value())
  claim if result == :alike { repeats_after(root, shorter.value()) }

  var cycle = 0
  while known.to_int() != some(cycle) {
    // No difference has been heard so far.
    invariant every done in 0..cycle { sound_alike(root, done, done + shorter.value()) }

    if allowance <= 0 { return :gave_up }
    allowance -= 1
    if not are_alike(root, Count(cycle), shorter.plus(cycle)) { return :different }
    cycle += 1
  }

  proof one_lap_is_enough(root, known.value(), shorter.value())
  :alike
}

fn are_alike(root: Node, cycle: Count, other: Count) -> Bool {
  proved require fits(root, whole_frame())
  claim if result { sound_alike(root, cycle.value(), other.value()) }

  heard(root, cycle) == heard(root, other)
}

data Heard {
  name: Text?,
  is_hit: Bool,
  start: (Int, Int),
  length: (Int, Int),
  full_length: (Int, Int),
}

spec fn Heard.beat(self) -> Beat {
  Beat { name: @name, is_hit: @is_hit, start: @start, length: @length, full_length: @full_length }
}

fn Heard.new(piece: Piece) -> Heard {
  claim result.beat() == beat_of(piece.event())

  Heard {
    name: piece.name,
    is_hit: piece.is_hit(),
    start: terms(piece.span.start()),
    length: terms(piece.span.length()),
    full_length: terms(piece.span.full_length()),
  }
}

fn terms(fraction: Fraction) -> (Int, Int) { (fraction.numerator, fraction.denominator) }

// These are sorted, so that it doesn't matter which layer plays what.
fn heard(root: Node, cycle: Count) -> List<Heard> {
  proved require fits(root, whole_frame())
  claim is_permutation(result.map(hit => hit.beat()), beats(root, cycle.value()))

  pieces = unfold(root, cycle)
  var hits = List<Heard>()
  for done, piece in pieces {
    invariant hits.map(hit => hit.beat()) == beats_in(events_of(pieces[..done]))

    if piece.name is not none { hits.push(Heard(piece)) }
  }

  hits.sort_by(hit => (hit.start, hit.length, hit.full_length, hit.is_hit, hit.name else ""))
  hits
}
