// How long some cycles take to play, in round figures.
import ./count { Count }

table Unit | one: Str | several: Str | seconds: Int {
  year     | "year"   | "years"      | 31_557_600
  day      | "day"    | "days"       | 86_400
  hour     | "hour"   | "hours"      | 3_600
  minute   | "minute" | "minutes"    | 60
  second   | "second" | "seconds"    | 1
}

// This uses the largest unit that there are at least two of.
pub fn playing_time(cycles: Count, cycles_a_minute: Int) -> Text {
  // This is the time in seconds, times the tempo, which keeps it whole.
  scaled = cycles.times(60)
  unit = Unit.all.first_where(
    unit => not scaled.is_less_than(Count(2 * unit.seconds * cycles_a_minute))
  ) else Unit.second
  divisor = unit.seconds * cycles_a_minute
  is_exact = scaled.divided_by(divisor).1 == 0
  rounded = scaled.plus(divisor / 2).divided_by(divisor).0
  "{if is_exact { "" } else { "about " }}{rounded.with_noun(unit.one, unit.several)}"
}

expect playing_time(Count(4), 30) == "8 seconds"
expect playing_time(Count(1), 90) == "about 1 second"
expect playing_time(Count(59), 30) == "118 seconds"
expect playing_time(Count(60), 30) == "2 minutes"
expect playing_time(Count(30_030), 30) == "about 17 hours"
expect playing_time(Count(31_557_600_000), 60) == "1,000 years"
