// Why Bjorklund's spreads are even.
//
// Think of a walk that rises by `slots - hits` at each hit and falls by `hits` at each gap, so that
// a whole spread ends where it began. A spread is even if its walk stays on `slots` heights in a
// row. The dealing keeps two bands of starting heights, from which its two runs are known to do
// that.
part of spread

spec fn rise(run: [Bool], hits: Int, slots: Int) -> Int {
  run.sum(is_hit => if is_hit { slots - hits } else { -hits })
}

// From any of the `width` heights that begin at `low`, the run's walk stays in 0..slots.
spec fn stays(run: [Bool], hits: Int, slots: Int, low: Int, width: Int) -> Bool {
  every done in 0..=run.size { 0 <= low + rise(run[..done], hits, slots) <= slots - width }
}

// The two bands lie side by side from `low`, with a height for each copy, and their runs swap them.
spec fn are_balanced(lower: Runs, upper: Runs, hits: Int, slots: Int, low: Int) -> Bool {
  rise(lower.run, hits, slots) == upper.copies
    and rise(upper.run, hits, slots) == -Int(lower.copies)
    and stays(lower.run, hits, slots, low, lower.copies)
    and stays(upper.run, hits, slots, low + lower.copies, upper.copies)
}

spec fn is_level(run: [Bool], hits: Int, slots: Int) -> Bool {
  every a in 0..=run.size {
    every b in 0..=run.size {
      rise(run[..a], hits, slots) - rise(run[..b], hits, slots) < slots
    }
  }
}

spec fn repeated(run: [Bool], copies: Int) -> [Bool] {
  if copies <= 0 { [] } else { repeated(run, copies - 1) + run }
}

proof fn stays_when_joined(a: [Bool], b: [Bool], hits: Int, slots: Int, low: Int, width: Int) {
  require stays(a, hits, slots, low, width)
  require stays(b, hits, slots, low + rise(a, hits, slots), width)
  claim stays(a + b, hits, slots, low, width)
}

// Copies of a run stay in range if each of them starts in its band.
proof fn copies_stay(runs: Runs, done: Int, hits: Int, slots: Int, low: Int, start: Int) {
  spec step = rise(runs.run, hits, slots)

  require stays(runs.run, hits, slots, low, runs.copies), done >= 0, 0 <= start < slots
  require done == 0
    or (low <= start < low + runs.copies and low <= start + (done - 1) * step < low + runs.copies)

  claim stays(repeated(runs.run, done), hits, slots, start, 1)
  claim rise(repeated(runs.run, done), hits, slots) == done * step

  if done > 0 {
    copies_stay(runs, done - 1, hits, slots, low, start)
    stays_when_joined(repeated(runs.run, done - 1), runs.run, hits, slots, start, 1)
  }
}

// The dealing ends with one side down to a single run, and then one walk visits both whole bands.
proof fn ends_level(
  front: Runs,
  back: Runs,
  hits: Int,
  slots: Int,
  low: Int,
  is_front_lower: Bool,
) {
  require front.copies <= 1 or back.copies <= 1, front.copies + back.copies > 0
  require if is_front_lower {
    are_balanced(front, back, hits, slots, low)
  } else {
    are_balanced(back, front, hits, slots, low)
  }

  spec first = repeated(front.run, front.copies)
  spec second = repeated(back.run, back.copies)
  claim is_level(first + second, hits, slots)

  start = if is_front_lower { low } else { low + front.copies + back.copies - 1 }
  middle = start + front.copies * rise(front.run, hits, slots)
  front_low = if is_front_lower { low } else { low + back.copies }
  back_low = if is_front_lower { low + front.copies } else { low }
  copies_stay(front, front.copies, hits, slots, front_low, start)
  copies_stay(back, back.copies, hits, slots, back_low, middle)
  stays_when_joined(first, second, hits, slots, start, 1)
}

proof fn rise_is_surplus(run: [Bool], hits: Int, slots: Int) {
  claim rise(run, hits, slots) == hit_count(run) * slots - run.size * hits

  if run.size > 0 { rise_is_surplus(run[..run.size - 1], hits, slots) }
}

proof fn level_is_even(run: [Bool]) {
  require is_level(run, hit_count(run), run.size)
  claim is_even(run)

  (hits, slots) = (hit_count(run), run.size)
  prove every to in 0..=slots {
    every from in 0..=to { is_fair(run[from..to], run) }
  } by {
    prove run[..to] == run[..from] + run[from..to]
    rise_is_surplus(run[from..to], hits, slots)
  }
}

proof fn rotated_is_level(run: [Bool], cut: Int) {
  spec hits = hit_count(run)
  spec slots = run.size

  require is_level(run, hits, slots), 0 <= cut < slots

  spec rotated = run[cut..] + run[..cut]
  claim is_level(rotated, hits, slots)

  rise_is_surplus(run, hits, slots)
  prove every done in 0..=slots {
    rise(rotated[..done], hits, slots) + rise(run[..cut], hits, slots)
      == rise(run[..if cut + done <= slots { cut + done } else { cut + done - slots }], hits, slots)
  } by {
    prove if cut + done <= slots {
      run[..cut] + rotated[..done] == run[..cut + done]
    } else {
      run[..cut] + rotated[..done] == run + run[..cut + done - slots]
    }
  }
}

// A stretch that runs on into the next lap is the whole spread but for one that doesn't.
proof fn any_stretch_is_fair(slots: [Bool], from: Int, width: Int) {
  require is_even(slots), 0 <= from < slots.size, 0 <= width <= slots.size

  spec stretch = (slots + slots)[from..from + width]
  claim is_fair(stretch, slots)

  if from + width > slots.size {
    to = from + width - slots.size
    prove stretch == slots[from..] + slots[..to]
    prove slots == slots[..to] + slots[to..from] + slots[from..]
  }
}
