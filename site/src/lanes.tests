import ./count { Count }
import ./pattern { Pattern }
import ./sketch { Sketch }
import ./unfold { unfold }

fn placed(text: Str) -> List<Text> {
  root = Pattern(text).root
  unfold(root, Count(0)).map(piece => {
    band = Lanes(root).band(piece.source)
    "{piece.name else "~"} {band.top}..{band.top + band.height}"
  })
}

expect placed("a b") == ["a 0..1", "b 0..1"]
expect placed("a [b, c], d") == ["a 0..2", "b 0..1", "c 1..2", "d 2..3"]
expect placed("[a, b] [c, d, e]") == ["a 0..1", "b 1..3", "c 0..1", "d 1..2", "e 2..3"]

test "the pieces of a cycle cover its row, and none hides another" (seed: u64, cycle: u8) {
  root = Pattern(Sketch(seed).text).root
  lanes = Lanes(root)
  pieces = unfold(root, Count(cycle))
  for lane in 0..lanes.count {
    in_lane = pieces.filter(piece => {
      band = lanes.band(piece.source)
      band.top <= lane < band.top + band.height
    })

    starts = in_lane.map(piece => "{piece.span.start()}")
    ends = in_lane.map(piece => "{piece.span.end()}")
    expect starts + ["1"] == ["0"] + ends
  }
}
