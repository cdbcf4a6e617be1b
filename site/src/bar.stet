// The bar in a rung of an explanation: all that there was to pick from, with the one picked lit.
import ./steps { Cell }

// With more cells than this, only the lit one is drawn.
const most_cells = 24

// A step, layer, choice, repeat, part, slot or number, as it's written.
pub data Option { label: Text, weight: Int = 1, copies: Int = 1 }

// Widths are in percent of the bar's.
pub data DrawnCell { label: Text, width: F64, is_lit: Bool }

// `caption` says which cell is lit, as in "4 of 5, copy 2 of 2, 2 of 7 shares", and `left` and
// `width` place it. `cells` is none if there are too many to draw.
pub data Bar { caption: Text, left: F64, width: F64, cells: List<DrawnCell>? }

// Each copy of each option has a cell, which is as many shares wide as its weight.
pub fn Bar.new(options: [Option], lit: Cell) -> Bar {
  cells = cell_count(options)
  shares = options.sum(option => option.copies * option.weight)
  copies = options[lit.position].copies
  var caption = "{cell_count(options[..lit.position]) + lit.copy_number + 1} of {cells}"
  if copies > 1 { caption.add(", copy {lit.copy_number + 1} of {copies}") }
  if shares > cells { caption.add(", {lit.weight} of {shares} shares") }

  Bar {
    caption,
    left: percent(lit.first_share, shares),
    width: percent(lit.weight, shares),
    cells: if cells > most_cells { none } else { written_out(options, lit, shares) },
  }
}

fn cell_count(options: [Option]) -> Int { options.sum(option => option.copies) }

fn written_out(options: [Option], lit: Cell, shares: Int) -> List<DrawnCell> {
  var cells = List<DrawnCell>()
  for position, option in options {
    for copy_number in 0..option.copies {
      is_lit = position == lit.position and copy_number == lit.copy_number
      cells.push(DrawnCell { label: option.label, width: percent(option.weight, shares), is_lit })
    }
  }

  cells
}

fn percent(part: Int, whole: Int) -> F64 { 100.0 * F64(part) / F64(whole) }
