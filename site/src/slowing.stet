// The rule that slowing loses and doubles nothing, proved from what the notation means.
import ./laws { Instant, Progress, is_within, is_within_step, progress, step_fills }
import ./meaning {
  Event, Frame, chosen, chosen_turn, copies_of, division, events, first_copies, first_steps,
  one_step, repeats_before, shares_of_first, step_frame, steps_in, weight_of, whole_frame,
}
import ./node { Node, Source }

part proofs/slowing

// A sound or a rest that's under way, how far through it is, and whether it's struck just now.
pub spec data Glimpse { name: Text?, source: Source, progress: Progress, is_struck: Bool }

spec fn glimpse(event: Event, instant: Instant) -> Glimpse {
  starts_now = event.frame.from * instant.denominator == instant.numerator * event.frame.parts
  Glimpse {
    name: event.name,
    source: event.source,
    progress: progress(instant, event.frame),
    is_struck: event.is_hit() and starts_now,
  }
}

// All that's under way at an instant.
spec fn glimpses(played: [Event], instant: Instant) -> [Glimpse] {
  played.filter(event => is_within(instant, event.frame)).map(event => glimpse(event, instant))
}

// Lay a slowed step's parts end to end, and each instant of them matches one instant of the step
// when it has a cycle to itself. The same sounds and rests are under way at both, and they're just
// as far through. A sound is struck at one if it's struck at the other, and so it's struck once.
pub proof fn parts_make_up_the_step(
  node: Node,
  turn: Int,
  part: Int,
  place: Frame,
  instant: Instant,
) {
  require turn >= 0,
    part >= 0,
    place.is_proper(),
    instant.denominator > 0,
    is_within(instant, place)

  spec in_part = progress(instant, place)
  claim if node.shape is :slow(slowed, parts) and part < parts {
    in_step = Instant {
      numerator: part * in_part.size + in_part.done,
      denominator: parts * in_part.size,
    }

    glimpses(events(node, turn * parts + part, place), instant)
      == glimpses(events(slowed, turn, whole_frame()), in_step)
  }

  if node.shape is :slow(slowed, parts) and part < parts {
    in_step = Instant {
      numerator: part * in_part.size + in_part.done,
      denominator: parts * in_part.size,
    }

    looks_the_same(
      slowed,
      turn,
      View { frame: place.stretched(part, parts), instant },
      View { frame: whole_frame(), instant: in_step },
    )
  }
}
