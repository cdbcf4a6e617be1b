// The bar in a rung of an explanation: all that there was to pick from, with the one picked lit.
import ./steps { Cell }

// With more cells than this, only the lit one is drawn.
const most_cells = 24

// A step, layer, choice, repeat, part, slot or number, as it's written.
pub data Option { label: Text, weight: Int = 1, copies: Int = 1 }

// Each copy of each option has a cell, which is as many shares wide as its weight.
pub data Bar { options: List<Option>, lit: Cell }

fn cell_count(options: [Option]) -> Int { options.sum(option => option.copies) }

fn Bar.share_count(self) -> Int { @options.sum(option => option.copies * option.weight) }

// How much of the bar's width this many shares take.
pub fn Bar.percent(self, shares: Int) -> F64 { 100.0 * F64(shares) / F64(@share_count()) }

// This is none if there are too many to draw.
pub fn Bar.cells(self) -> List<Cell>? {
  if cell_count(@options) > most_cells { return none }
  var cells = List<Cell>(), first_share = 0
  for position, option in @options {
    for copy_number in 0..option.copies {
      cells.push(Cell { position, copy_number, first_share, weight: option.weight })
      first_share += option.weight
    }
  }

  cells
}

// Says which cell is lit, as in "4 of 5, copy 2 of 2, 2 of 7 shares".
pub fn Bar.lit_in_words(self) -> Text {
  Cell { position, copy_number, weight, .. } = @lit
  (copies, cells, shares) = (@options[position].copies, cell_count(@options), @share_count())
  var words = "{cell_count(@options[..position]) + copy_number + 1} of {cells}"
  if copies > 1 { words.add(", copy {copy_number + 1} of {copies}") }
  if shares > cells { words.add(", {weight} of {shares} shares") }
  words
}
