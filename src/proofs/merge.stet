part of merge

pub proof fn like_layer_joins(layers: [Layer], next: Layer) {
  claim if act_as_one(layers, next.blend) { act_as_one(layers + [next], next.blend) }

  prove every probe: Probe {
    every backdrop: Shade {
      next.art.shade(probe)
          .over(painted(layers, probe, Shade.clear()), next.blend)
          .over(backdrop, next.blend)
        == next.art.shade(probe)
          .over(painted(layers, probe, Shade.clear()).over(backdrop, next.blend), next.blend)
    }
  } by {
    shade.like_blends_merge(
      next.art.shade(probe),
      painted(layers, probe, Shade.clear()),
      backdrop,
      next.blend,
    )
  }
}

proof fn layer_passes(layer: Layer, others: [Layer], probe: Probe, backdrop: Shade) {
  require every other in others { may_trade(other, layer) }

  spec top = layer.art.shade(probe)
  claim painted(others, probe, top.over(backdrop, layer.blend))
    == top.over(painted(others, probe, backdrop), layer.blend)

  if others.last() is some(last) {
    lower = others[..others.size - 1]
    layer_passes(layer, lower, probe, backdrop)
    shade.multiplies_commute(top, last.art.shade(probe), painted(lower, probe, backdrop))
  }
}

pub proof fn stacks_add(lower: [Layer], upper: [Layer]) {
  claim every probe: Probe {
    painted(lower + upper, probe, Shade.clear())
      == painted(upper, probe, painted(lower, probe, Shade.clear()))
  }

  if not upper.is_empty() { stacks_add(lower, upper[..upper.size - 1]) }
}
