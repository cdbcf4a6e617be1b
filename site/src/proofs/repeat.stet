// The inductions behind repeat.stet's claims.
part of repeat

proof fn period_repeats(root: Node, length: Int) {
  require length > 0, comes_round(root, length)
  claim repeats_after(root, length)

  prove every cycle: Cycle {
    if cycle.number >= 0 { sound_alike(root, cycle.number, cycle.number + length) }
  } by {
    plays_again(root, length, cycle.number, whole_frame())
  }
}

// If a shift makes no difference to the first lap of a repeat, it makes none to any other.
proof fn one_lap_is_enough(root: Node, lap: Int, shift: Int) {
  require repeats_after(root, lap), shift > 0
  require every cycle in 0..lap { sound_alike(root, cycle, cycle + shift) }
  claim repeats_after(root, shift)

  prove every cycle: Cycle {
    if cycle.number >= 0 { sound_alike(root, cycle.number, cycle.number + shift) }
  } by {
    shift_is_unheard(root, lap, shift, cycle.number)
  }
}

proof fn shift_is_unheard(root: Node, lap: Int, shift: Int, cycle: Int) {
  require repeats_after(root, lap), shift > 0, cycle >= 0
  require every first in 0..lap { sound_alike(root, first, first + shift) }
  claim sound_alike(root, cycle, cycle + shift)
  decreases cycle

  if cycle >= lap { shift_is_unheard(root, lap, shift, cycle - lap) }
}
