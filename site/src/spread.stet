// Spreading hits evenly over slots, as in bd(3,8).
part proofs/spread

// A stretch has its share of the whole's hits, rounded up or down.
spec fn is_fair(stretch: [Bool], whole: [Bool]) -> Bool {
  surplus =
    stretch.count(is_hit => is_hit) * whole.size - stretch.size * whole.count(is_hit => is_hit)
  -Int(whole.size) < surplus < whole.size
}

pub spec fn is_even(slots: [Bool]) -> Bool {
  every to in 0..=slots.size {
    every from in 0..=to { is_fair(slots[from..to], slots) }
  }
}

// Some copies of a run of slots, in which true is a hit.
data Runs { copies: Size, run: List<Bool> }

// Returns which slots get a hit. There are several equally even ways to spread them, and this is
// Bjorklund's, which live coders know from TidalCycles. It keeps dealing the runs at the back onto
// the ends of those at the front, until one side has a single run left.
fn bjorklund(hits: Size, slots: Size) -> List<Bool> {
  require hits <= slots, slots > 0
  claim result.size == slots and hit_count(result) == hits
  claim is_level(result, hits, slots) and result[0] == (hits > 0)

  var front = Runs { copies: hits, run: [true] }
  var back = Runs { copies: slots - hits, run: [false] }

  // These place the two bands that proofs/spread.stet describes.
  spec var low = 0
  spec var is_front_lower = true
  while front.copies > 1 and back.copies > 1 {
    invariant front.copies * front.run.size + back.copies * back.run.size == slots
    invariant front.copies * hit_count(front.run) + back.copies * hit_count(back.run) == hits
    invariant front.run.size > 0 and front.run[0] and (front.copies > 0) == (hits > 0)
    invariant if is_front_lower {
      are_balanced(front, back, hits, slots, low)
    } else {
      are_balanced(back, front, hits, slots, low)
    }

    paired = Runs { copies: min(front.copies, back.copies), run: front.run + back.run }
    proof stays_when_joined(
      front.run,
      back.run,
      hits,
      slots,
      if is_front_lower { low + front.copies - paired.copies } else { low + back.copies },
      paired.copies,
    )
    spec low += if is_front_lower { 0 } else { paired.copies }
    spec is_front_lower = is_front_lower != (front.copies > back.copies)
    if front.copies > back.copies { back = front }
    back.copies -= paired.copies
    front = paired
  }

  proof ends_level(front, back, hits, slots, low, is_front_lower)
  front.joined() + back.joined()
}

fn Runs.joined(self) -> List<Bool> {
  claim result.size == @copies * @run.size and hit_count(result) == @copies * hit_count(@run)
  claim result == repeated(@run, @copies)
  claim if @copies > 0 and @run.size > 0 { result[0] == @run[0] }

  var slots = List<Bool>()
  for done in 0..@copies {
    invariant slots.size == done * @run.size and hit_count(slots) == done * hit_count(@run)

    slots.extend(@run)
  }

  slots
}

pub fn hit_count(slots: [Bool]) -> Size { slots.count(is_hit => is_hit) }

// Spreads `hits` over `slots`, and then starts `rotation` slots in, wrapping round at the end.
pub fn spread(hits: Size, slots: Size, rotation: Size) -> List<Bool> {
  require hits <= slots, slots > 0
  claim result.size == slots and hit_count(result) == hits
  claim is_even(result)

  even = bjorklund(hits, slots)
  cut = rotation % slots
  proof rotated_is_level(even, cut)
  proof level_is_even(even[cut..] + even[..cut])
  even[cut..] + even[..cut]
}

// With no rotation a spread starts on a hit, and with one it's the same ring of slots.
pub proof fn rotation_starts_further_in(hits: Size, slots: Size, rotation: Size, position: Int) {
  require hits <= slots, 0 <= position < slots
  claim if spread(hits, slots, 0) returns plain and spread(hits, slots, rotation) returns rotated {
    plain[0] == (hits > 0) and rotated[position] == plain[(position + rotation) % slots]
  }
}

// No stretch has two more hits than another that's as long, even one that runs on into the next
// lap.
pub proof fn is_never_bunched(slots: [Bool], a: Int, b: Int, width: Int) {
  require is_even(slots), 0 <= a < slots.size, 0 <= b < slots.size, 0 <= width <= slots.size

  spec twice = slots + slots
  claim twice[a..a + width].count(is_hit => is_hit)
    <= twice[b..b + width].count(is_hit => is_hit) + 1

  any_stretch_is_fair(slots, a, width)
  any_stretch_is_fair(slots, b, width)
}
