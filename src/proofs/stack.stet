// What the index has to hold, so that a search misses no layer.
part of stack

spec fn leads_to(trees: [Tree], at: Int, point: Point) -> Bool {
  any tree in trees { tree.leads_to(at, point) }
}

spec fn Tree.leads_to(self, at: Int, point: Point) -> Bool {
  @area.has(point) and match @content {
    :layer(own) => own == at
    :trees(trees) => any tree in trees { tree.leads_to(at, point) }
  }
}

// The block's trees lead to the layer from each pixel that it shows at.
spec fn Block.lists(self, layer: Layer, at: Int) -> Bool {
  @start <= at and every probe: Probe {
    layer.art.shade(probe) == Shade.clear() or leads_to(@trees, at, probe.point)
  }
}

spec fn is_listed(layer: Layer, at: Int, blocks: [Block]) -> Bool {
  any block in blocks { block.lists(layer, at) }
}
