// The numbers that a star goes round, taking one on each of its turns. A plain star has just one.
import ./count { Count }
import ./meaning { picked, repeats_before, times_on }
import ./node { Source, Times, largest_number }
import ./steps { Amount, Shares }

// A number, and its copies. `source` is its text, with the signs for those.
pub data Entry { times: Times, copies: Amount, source: Source }

// In each lap, an entry's copies have the turns from its edge up to the next one. `totals` has how
// many repeats the lap has played by each edge. `list` is the text of the brackets, if it has any.
pub type Star {
  pub readonly entries: List<Entry>,
  pub readonly edges: List<Shares>,
  pub readonly totals: List<Int>,
  pub readonly largest: Times,
  pub list: Source? = none,
} where entries.size > 0 and edges.size == entries.size + 1 and totals.size == edges.size
  claim @edges[0] == 0 and @totals[0] == 0
  claim every i, entry in @entries {
    @edges[i + 1] == @edges[i] + entry.copies
      and @totals[i + 1] == @totals[i] + entry.copies * entry.times
  }
  claim every later, edge in @edges {
    every earlier in 0..later { @edges[earlier] < edge }
  }
  claim every i, total in @totals { @edges[i] <= total <= @edges[i] * largest_number }
  claim every entry in @entries { entry.times <= @largest }
  claim any entry in @entries { entry.times == @largest }

// One copy of the entry at `position`, which has the turn at `place` in each lap.
pub data Pick { position: Int, copy_number: Int, place: Int, times: Times }

pub fn Star.new(first: Entry) -> Star {
  Star {
    entries: [first],
    edges: [0, first.copies],
    totals: [0, Int(first.copies) * first.times],
    largest: first.times,
  }
}

// Returns false if there would be too many turns to count.
pub fn Star.push(edit self, entry: Entry) -> Bool {
  edge = Shares.of(@turns_in_a_lap() + entry.copies) else return false
  total = @repeats_in_a_lap() + Int(entry.copies) * entry.times
  @entries.push(entry)
  @edges.push(edge)
  @totals.push(total)
  @largest = max(@largest, entry.times)
  true
}

pub fn Star.turns_in_a_lap(self) -> Shares {
  claim result > 0

  @edges[@entries.size]
}

pub fn Star.repeats_in_a_lap(self) -> Int {
  claim result > 0

  @totals[@entries.size]
}

pub fn Star.pick_at(self, place: Int) -> Pick {
  require 0 <= place < @turns_in_a_lap()

  position = @edges.partition_point(edge => edge <= place) - 1
  Pick { position, copy_number: place - @edges[position], place, times: @entries[position].times }
}

pub fn Star.pick(self, turn: Count) -> Pick {
  claim result.position == picked(self, turn.value())
  claim result.times == times_on(self, turn.value())
  claim result.place == turn.value() % @turns_in_a_lap()
  claim result.copy_number == result.place - @edges[result.position]

  @pick_at(turn.divided_by(@turns_in_a_lap()).1)
}

// How many repeats the star plays at this place in a lap, and how many it has played before them.
pub fn Star.repeats(self, laps: Count, place: Int) -> (Times, Count) {
  require 0 <= place < @turns_in_a_lap()

  spec turn = laps.value() * @turns_in_a_lap() + place
  claim result.0 == times_on(self, turn) and result.1.value() == repeats_before(self, turn)

  proof count_repeats(self, laps.value(), place)
  Pick { position, copy_number, times, .. } = @pick_at(place)
  (times, laps.times(@repeats_in_a_lap()).plus(@totals[position] + copy_number * times))
}

// The repeats so far can be counted from the laps and the totals, without going through each turn.
pub proof fn count_repeats(star: Star, laps: Int, place: Int) {
  require laps >= 0, 0 <= place < star.turns_in_a_lap()

  spec turn = laps * star.turns_in_a_lap() + place
  spec position = picked(star, place)
  claim picked(star, turn) == position
  claim repeats_before(star, turn)
    == laps * star.repeats_in_a_lap()
      + star.totals[position]
      + (place - star.edges[position]) * star.entries[position].times

  decreases laps * star.turns_in_a_lap() + place

  division_is_unique(turn, star.turns_in_a_lap(), laps, place)
  if place > 0 {
    count_repeats(star, laps, place - 1)

    // The turn before had either an earlier copy of this number, or the last of the one before it.
    if place > star.edges[position] {
      prove picked(star, place - 1) == position
    } else {
      prove picked(star, place - 1) == position - 1
      prove place - star.edges[position - 1] == star.entries[position - 1].copies
    }
  } else if laps > 0 {
    count_repeats(star, laps - 1, star.turns_in_a_lap() - 1)
  }
}
