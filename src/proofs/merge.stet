part of merge

pub proof fn like_layer_joins(layers: [Layer], next: Layer) {
  claim if act_as_one(layers, next.blend) { act_as_one(layers + [next], next.blend) }

  prove every probe: Probe {
    every backdrop: Shade {
      next.art.shade(probe)
          .over(painted(layers, probe, Shade.clear()), next.blend)
          .over(backdrop, next.blend)
        == next.art.shade(probe)
          .over(painted(layers, probe, Shade.clear()).over(backdrop, next.blend), next.blend)
    }
  } by {
    shade.like_blends_merge(
      next.art.shade(probe),
      painted(layers, probe, Shade.clear()),
      backdrop,
      next.blend,
    )
  }
}

proof fn layer_passes(layer: Layer, others: [Layer], probe: Probe, backdrop: Shade) {
  require every other in others { may_trade(other, layer) }

  spec top = layer.art.shade(probe)
  claim painted(others, probe, top.over(backdrop, layer.blend))
    == top.over(painted(others, probe, backdrop), layer.blend)

  if others.last() is some(last) {
    lower = others[..others.size - 1]
    layer_passes(layer, lower, probe, backdrop)
    shade.multiplies_commute(top, last.art.shade(probe), painted(lower, probe, backdrop))
  }
}

pub proof fn stacks_add(lower: [Layer], upper: [Layer]) {
  claim every probe: Probe {
    every backdrop: Shade {
      painted(lower + upper, probe, backdrop)
        == painted(upper, probe, painted(lower, probe, backdrop))
    }
  }

  if not upper.is_empty() { stacks_add(lower, upper[..upper.size - 1]) }
}

proof fn orders_add(lower: [Layer], upper: [Layer], one: Layer, other: Layer) {
  about order_of(lower + upper, one, other)
  claim order_of(lower + upper, one, other)
    == order_of(lower, one, other) + order_of(upper, one, other)
}

proof fn run_is_unpacked(steps: [Layer], run: List<Layer>, blend: Blend) {
  require every layer in run { layer.art.is_without_lettering() }
  claim unpacked(steps + [Layer { art: :group(run), blend }]) == unpacked(steps) + run
}

proof fn lettering_is_not_unpacked(steps: [Layer], run: [Layer]) {
  require every layer in run { not layer.art.is_without_lettering() }
  claim unpacked(steps + run) == unpacked(steps) + run

  if not run.is_empty() { lettering_is_not_unpacked(steps, run[..run.size - 1]) }
}

// If the layer is one of the two, then the other isn't among those that it passes.
proof fn sinking_keeps_order(rest: [Layer], layer: Layer, one: Layer, other: Layer) {
  require every passed in rest { may_trade(passed, layer) }
  require not may_trade(one, other)
  claim order_of([layer] + rest, one, other) == order_of(rest + [layer], one, other)

  if rest.last() is some(last) {
    lower = rest[..rest.size - 1]
    sinking_keeps_order(lower, layer, one, other)
    prove rest == lower + [last]
    prove not may_trade(other, one)
    orders_add([layer], rest, one, other)
    orders_add(rest, [layer], one, other)
    orders_add([layer], lower, one, other)
    orders_add(lower, [layer], one, other)
    orders_add(lower, [last], one, other)
    prove order_of([last], one, other) + order_of([layer], one, other)
      == order_of([layer], one, other) + order_of([last], one, other)
  }
}

proof fn next_layer_keeps_order(run: [Layer], rest: [Layer], before: [Layer], layer: Layer) {
  require keeps_order(run + rest, before)
  claim keeps_order(run + (rest + [layer]), before + [layer])
  claim if every passed in rest { may_trade(passed, layer) } {
    keeps_order((run + [layer]) + rest, before + [layer])
  }

  if every passed in rest { may_trade(passed, layer) } {
    prove every one: Layer {
      every other: Layer {
        if not may_trade(one, other) {
          order_of((run + [layer]) + rest, one, other) == order_of(before + [layer], one, other)
        }
      }
    } by {
      sinking_keeps_order(rest, layer, one, other)
    }
  }
}
