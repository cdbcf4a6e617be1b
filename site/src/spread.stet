// Spreading hits evenly over slots, as in bd(3,8).

// Some copies of a run of slots, in which true is a hit.
data Runs { copies: Size, run: List<Bool> }

// Returns which slots get a hit. There are several equally even ways to spread them, and this is
// Bjorklund's, which live coders know from TidalCycles. It keeps dealing the runs at the back onto
// the ends of those at the front, until one side has a single run left.
fn bjorklund(hits: Size, slots: Size) -> List<Bool> {
  require hits <= slots
  claim result.size == slots and hit_count(result) == hits

  var front = Runs { copies: hits, run: [true] }
  var back = Runs { copies: slots - hits, run: [false] }
  while front.copies > 1 and back.copies > 1 {
    invariant front.copies * front.run.size + back.copies * back.run.size == slots
    invariant front.copies * hit_count(front.run) + back.copies * hit_count(back.run) == hits

    paired = Runs { copies: min(front.copies, back.copies), run: front.run + back.run }
    if front.copies > back.copies { back = front }
    back.copies -= paired.copies
    front = paired
  }

  front.joined() + back.joined()
}

fn Runs.joined(self) -> List<Bool> {
  claim result.size == @copies * @run.size and hit_count(result) == @copies * hit_count(@run)

  var slots = List<Bool>()
  for done in 0..@copies {
    invariant slots.size == done * @run.size and hit_count(slots) == done * hit_count(@run)

    slots.extend(@run)
  }

  slots
}

pub fn hit_count(slots: [Bool]) -> Size { slots.count(is_hit => is_hit) }

// Spreads `hits` over `slots`, and then starts `rotation` slots in, wrapping round at the end.
pub fn spread(hits: Size, slots: Size, rotation: Size) -> List<Bool> {
  require hits <= slots, slots > 0
  claim result.size == slots and hit_count(result) == hits

  even = bjorklund(hits, slots)
  cut = rotation % slots
  even[cut..] + even[..cut]
}
