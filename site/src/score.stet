// A pattern, with all that's needed to draw its cycles as rows.
import ./count { Count }
import ./fraction { Fraction }
import ./lanes { Lanes }
import ./meeting { meetings }
import ./node { Node }
import ./pattern { Pattern }
import ./repeat { Repeat, find_repeat }
import ./unfold { Piece, unfold }

// A busy pattern gets fewer rows at a time, so that typing stays quick.
const most_rows = 16
const most_pieces_drawn = 1_600

// These are far enough apart to tell at a glance, and neighbors in the list differ most.
const hues = [35, 195, 100, 330, 150, 275, 65, 235, 5, 125]

pub type Score {
  pub readonly pattern: Pattern,
  pub readonly repeat: Repeat,
  pub readonly lanes: Lanes,
  hues: Map<Text, Int>,
}

pub data Row { cycle: Count, pieces: List<Piece>, meetings: Map<Fraction, List<Piece>> }

// Whether this is a hit that starts together with another.
pub fn Row.is_met(self, piece: Piece) -> Bool {
  piece.name is not none and @meetings.has(piece.span.start())
}

pub fn Score.new(take pattern: Pattern) -> Score {
  var named = Map<Text, Int>()
  for name in pattern.root.names() {
    if not named.has(name) { named[name] = hues[named.size % hues.size] }
  }

  Score { repeat: find_repeat(pattern), lanes: Lanes(pattern.root), hues: named, pattern }
}

// This is none if the pattern has no such sound.
pub fn Score.hue(self, name: Str) -> Int? { @hues.get(name) }

pub fn Score.row(self, cycle: Count) -> Row {
  pieces = unfold(@pattern.root, cycle)
  Row { cycle, meetings: meetings(pieces), pieces }
}

pub fn Score.rows_per_page(self) -> Int {
  (most_pieces_drawn / @pattern.most_pieces).clamp(1, most_rows)
}

// The first cycle of the page that has this one on it.
pub fn Score.page_start(self, cycle: Count) -> Count {
  cycle.divided_by(@rows_per_page()).0.times(@rows_per_page())
}

// The cycle in the first time round that sounds like this one.
pub fn Score.wrapped(self, cycle: Count) -> Count { cycle.divided_by_count(@repeat.length).1 }

// The rows from `first` to the end of its page, or to the end of the repeat if that's sooner.
pub fn Score.page(self, first: Count) -> List<Row> {
  List
    .filled_by(@rows_per_page(), i => first.plus(i))
    .filter(cycle => cycle.is_less_than(@repeat.length))
    .map(cycle => @row(cycle))
}

// The marks for a ruler over the rows, which follow the pattern's outermost division.
pub fn Score.ruler(self) -> List<Fraction> {
  steps = outermost_division(@pattern.root) else 4
  marks = [8, 7, 6, 5, 4, 3, 2].first_where(count => steps % count == 0) else 1
  List.filled_by(marks + 1, i => Fraction(i, marks))
}

fn outermost_division(node: Node) -> Int? {
  if node.step_count() > 1 { return node.step_count() }
  node.children().filter_map(outermost_division).first()
}
