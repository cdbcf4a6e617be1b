// A pattern, with all that's needed to draw its cycles as rows.
import ./count { Count }
import ./fraction { Fraction }
import ./lanes { Lanes }
import ./meaning { events, whole_frame }
import ./meeting { are_meetings, hits_at, meetings }
import ./node { Node }
import ./pattern { Pattern }
import ./repeat { Repeat, find_repeat, repeats_after, sound_alike, sounds_like_first_lap }
import ./unfold { Piece, events_of, unfold }

// A busy pattern gets fewer rows at a time, so that typing stays quick.
const most_rows = 16
const most_pieces_drawn = 1_600

// These are far enough apart to tell at a glance, and neighbors in the list differ most.
const hues = [35, 195, 100, 330, 150, 275, 65, 235, 5, 125]

pub type Score {
  pub readonly pattern: Pattern,
  pub readonly repeat: Repeat,
  pub readonly lanes: Lanes,
  hues: Map<Text, Int>,
}
  // The repeat length that the page states is this pattern's own.
  claim repeats_after(@pattern.root, @repeat.length.value())

pub type Row {
  pub readonly cycle: Count,
  pub readonly pieces: List<Piece>,
  pub readonly meetings: Map<Fraction, List<Piece>>,
}
  // A row's markers are those of its own hits.
  claim are_meetings(@meetings, @pieces)

// Says that the row has this cycle's number, and just the sounds and rests that it means.
pub spec fn Row.shows(self, root: Node, cycle: Int) -> Bool {
  @cycle.value() == cycle and events_of(@pieces) == events(root, cycle, whole_frame())
}

// Whether this is a hit that starts together with another.
pub fn Row.is_met(self, piece: Piece) -> Bool {
  claim result == (piece.event().is_hit() and hits_at(@pieces, piece.span.start()).size >= 2)

  piece.is_hit() and @meetings.has(piece.span.start())
}

pub fn Score.new(take pattern: Pattern) -> Score {
  claim result.pattern == pattern

  var named = Map<Text, Int>()
  for name in pattern.root.names() {
    if not named.has(name) { named[name] = hues[named.size % hues.size] }
  }

  Score { repeat: find_repeat(pattern), lanes: Lanes(pattern.root), hues: named, pattern }
}

// This is none if the pattern has no such sound.
pub fn Score.hue(self, name: Str) -> Int? { @hues.get(name) }

pub fn Score.row(self, cycle: Count) -> Row {
  claim result.shows(@pattern.root, cycle.value())
  claim never panics except ["deep recursion"]

  pieces = unfold(@pattern.root, cycle)
  Row { cycle, meetings: meetings(pieces), pieces }
}

// The first cycle of the second time round. It's unfolded afresh, and isn't a copy of the first
// row.
pub fn Score.echo(self) -> Row {
  claim result.shows(@pattern.root, @repeat.length.value())
  claim sound_alike(@pattern.root, 0, result.cycle.value())

  @row(@repeat.length)
}

pub fn Score.rows_per_page(self) -> Int {
  claim 1 <= result <= most_rows

  (most_pieces_drawn / @pattern.most_pieces).clamp(1, most_rows)
}

// The first cycle of the page that has this one on it.
pub fn Score.page_start(self, cycle: Count) -> Count {
  claim result.value() <= cycle.value() < result.value() + @rows_per_page()
  claim result.value() % @rows_per_page() == 0

  cycle.divided_by(@rows_per_page()).0.times(@rows_per_page())
}

// The cycle in the first time round that sounds like this one.
pub fn Score.wrapped(self, cycle: Count) -> Count {
  claim sound_alike(@pattern.root, result.value(), cycle.value())
  claim result.value() == cycle.value() % @repeat.length.value()
  claim never panics except ["deep recursion"]

  proof sounds_like_first_lap(@pattern.root, @repeat.length.value(), cycle.value())
  cycle.divided_by_count(@repeat.length).1
}

// The rows from `first` to the end of its page, or to the end of the repeat if that's sooner.
pub fn Score.page(self, first: Count) -> List<Row> {
  spec left = max(@repeat.length.value() - first.value(), 0)
  claim result.size == min(@rows_per_page(), left)
  claim every i, row in result { row.shows(@pattern.root, first.value() + i) }
  claim never panics except ["deep recursion"]

  List
    .filled_by(@rows_per_page(), i => first.plus(i))
    .filter(cycle => cycle.is_less_than(@repeat.length))
    .map(cycle => @row(cycle))
}

// Whichever cycle someone asks for, the page that they're taken to has a row that sounds like it.
pub proof fn any_cycle_can_be_reached(score: Score, wanted: Count) {
  claim if score.page(score.page_start(score.wrapped(wanted))) returns rows {
    any row in rows {
      sound_alike(score.pattern.root, row.cycle.value(), wanted.value())
    }
  }
}

// The marks for a ruler over the rows, which follow the pattern's outermost division.
pub fn Score.ruler(self) -> List<Fraction> {
  steps = outermost_division(@pattern.root) else 4
  marks = [8, 7, 6, 5, 4, 3, 2].first_where(count => steps % count == 0) else 1
  List.filled_by(marks + 1, i => Fraction(i, marks))
}

// A slowed division is passed over, since it divides several cycles and not one.
fn outermost_division(node: Node) -> Int? {
  if node.slowing() > 1 { return none }
  if node.finest_division() > 1 { return node.finest_division() }
  node.children().filter_map(outermost_division).first()
}
