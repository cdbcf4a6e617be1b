// Where each part of a pattern goes from top to bottom of a row. Layers get lanes of their own,
// and anything else is as tall as its parent. That's the same in every cycle.
import ./node { Node, Source }

pub data Band { top: Int, height: Int }

pub fn Band.has(self, lane: Int) -> Bool { @top <= lane < @top + @height }

pub type Lanes { pub readonly count: Int, bands: Map<Source, Band> }

pub fn Lanes.new(root: Node) -> Lanes {
  var lanes = Lanes { count: lanes_needed(root), bands: Map() }
  lanes.assign(root, Band { top: 0, height: lanes.count })
  lanes
}

pub fn Lanes.band(self, source: Source) -> Band {
  @bands.get(source) else panic("every node has a band")
}

fn lanes_needed(node: Node) -> Int {
  needs = node.children().map(lanes_needed)
  if node.shape is :layers(_) { needs.sum() } else { needs.max() else 1 }
}

fn Lanes.assign(edit self, node: Node, band: Band) {
  @bands[node.source] = band
  :layers(layers) = node.shape else {
    for child in node.children() { @assign(child, band) }
    return
  }

  // The last layer also gets any lanes that are left over.
  var top = band.top
  for i, layer in layers {
    height = if i == layers.size - 1 { band.top + band.height - top } else { lanes_needed(layer) }
    @assign(layer, Band { top, height })
    top += height
  }
}
