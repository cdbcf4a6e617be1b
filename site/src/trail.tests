import ./pattern { Pattern }
import ./sketch { Sketch }
import ./unfold { unfold }

pub fn trail_of(text: Str, cycle: Int, index: Int) -> List<Level> {
  root = Pattern(text).root
  trail(root, Count(cycle), unfold(root, Count(cycle))[index])
}

expect trail_of("a", 0, 0) == []

test "each piece's trail ends at that piece's own text and span" (seed: u64, cycle: u8) {
  root = Pattern(Sketch(seed).text).root
  for piece in unfold(root, Count(cycle)) {
    levels = trail(root, Count(cycle), piece)
    last = levels.last() else continue
    expect last.span == piece.span
    expect last.node.source == piece.source
      or last.node.children()[min(last.cell.position, last.node.children().size - 1)].source
        == piece.source
  }
}
