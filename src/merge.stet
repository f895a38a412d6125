// Reorders a stack so that fixed layers come together, and groups each run of them for baking.
part proofs/merge

import ./art { Layer, Lettering, Probe, painted, same_lettering, uses_in }
import ./measure { bounds }
import ./overlap { are_apart, lies_on_solid, never_meet }
import ./shade { Blend, Shade }
import ./stack { Stack }

// Two layers may trade places only if their blending allows it, or they don't overlap.
spec fn may_trade(lower: Layer, upper: Layer) -> Bool {
  (lower.blend == :multiply and upper.blend == :multiply) or never_meet(upper.art, lower.art)
}

// Where these two layers come in the stack, with all the others left out.
spec fn order_of(layers: [Layer], one: Layer, other: Layer) -> [Layer] {
  layers.filter(layer => layer == one or layer == other)
}

// Two layers are in the same order in both stacks, unless they may trade places.
spec fn keeps_order(after: [Layer], before: [Layer]) -> Bool {
  every one: Layer {
    every other: Layer {
      may_trade(one, other) or order_of(after, one, other) == order_of(before, one, other)
    }
  }
}

// The stack with each run's layers in place of their group.
spec fn unpacked(steps: [Layer]) -> [Layer] {
  last = steps.last() else return []
  unpacked(steps[..steps.size - 1])
    + if last.art is :group(run) and last.art.is_without_lettering() { run } else { [last] }
}

// Drawing the layers one by one does the same as drawing their group with this blend.
pub spec fn act_as_one(layers: [Layer], blend: Blend) -> Bool {
  every probe: Probe {
    every backdrop: Shade {
      painted(layers, probe, backdrop)
        == painted(layers, probe, Shade.clear()).over(backdrop, blend)
    }
  }
}

// Returns true if layers that act as one still do with `next` on top. Shading that multiplies can
// join layers that cover, if they hide the backdrop from it.
pub fn can_join(edit run: Stack, next: Layer, blend: Blend) -> Bool {
  claim run.layers == old run.layers
  claim if result and act_as_one(run.layers, blend) { act_as_one(run.layers + [next], blend) }

  if next.blend == blend {
    proof like_layer_joins(run.layers, next)
    return true
  }

  blend == :cover and lies_on_solid(next.art, edit run)
}

// What a stack is drawn on: a clear sheet, or layers that are already there.
pub type Ground = sheet | layers

pub spec fn Ground.allows(self, backdrop: Shade) -> Bool {
  self == :layers or backdrop == Shade.clear()
}

// If the step is a run, its layers can be drawn in its place.
pub spec fn can_unpack(step: Layer) -> Bool {
  if step.art is :group(run) and step.art.is_without_lettering() {
    act_as_one(run, step.blend)
  } else {
    true
  }
}

// Each layer goes in the earliest run that it can reach. So lettering sinks too, which lets the
// fixed layers that are left above it share a plate.
pub fn merged(take layers: List<Layer>, ground: Ground = :sheet) -> List<Layer> {
  claim every probe: Probe {
    every backdrop: Shade {
      if ground.allows(backdrop) {
        painted(result, probe, backdrop) == painted(old layers, probe, backdrop)
      }
    }
  }

  claim same_lettering(:group(result), :group(old layers))
  claim every at, step in result { (at == 0 and ground == :sheet) or can_unpack(step) }

  // Only layers that may trade places have done so.
  claim keeps_order(unpacked(result), old layers)

  var unchecked = List.filled_by(layers.size, at => Int(at))
  Gathered { run: base, rest: above } = take match ground {
    :sheet => gather(layers, :base, edit unchecked)
    :layers => Gathered { run: [], rest: layers }
  }

  var steps = List<Layer>(), rest = above
  if not base.is_empty() { steps.push(Layer { art: :group(base), blend: :cover }) }
  while rest.first() is some(lowest) {
    invariant keeps_order(unpacked(steps) + rest, old layers)
    invariant every at, step in steps { (at == 0 and ground == :sheet) or can_unpack(step) }
    invariant every probe: Probe {
      every backdrop: Shade {
        if ground.allows(backdrop) {
          painted(rest, probe, painted(steps, probe, backdrop))
            == painted(old layers, probe, backdrop)
        }
      }
    }

    invariant every lettering: Lettering {
      uses_in(steps, lettering) + uses_in(rest, lettering) == uses_in(old layers, lettering)
    }

    kind: Run = if lowest.art.is_fixed() { :plate(lowest.blend) } else { :lettering }
    gathered = gather(rest, kind, edit unchecked)
    if kind is :plate(blend) {
      proof run_is_unpacked(steps, gathered.run, blend)
      steps.push(Layer { art: :group(take gathered.run), blend })
    } else {
      proof stacks_add(steps, gathered.run)
      proof lettering_is_not_unpacked(steps, gathered.run)
      steps.append(take gathered.run)
    }

    rest = take gathered.rest
  }

  steps
}

// The base has nothing below it, so it can take fixed layers whatever their blends.
type Run = base | plate(Blend) | lettering

// A stack in two parts, with the run below the rest.
type Gathered { run: List<Layer>, rest: List<Layer> }

// Moves each layer that suits this kind of run to the bottom, if it can get there.
//
// `unchecked` has a count for each layer, and afterward for each of the rest: only that many at the
// bottom of the stack could be in its way. A wrong count would cost time, but change no answer.
fn gather(take layers: List<Layer>, kind: Run, edit unchecked: List<Int>) -> Gathered {
  claim every probe: Probe {
    every backdrop: Shade {
      painted(result.rest, probe, painted(result.run, probe, backdrop))
        == painted(old layers, probe, backdrop)
    }
  }

  claim every lettering: Lettering {
    uses_in(result.run, lettering) + uses_in(result.rest, lettering)
      == uses_in(old layers, lettering)
  }

  claim keeps_order(result.run + result.rest, old layers)
  claim every layer in result.run { layer.art.is_without_lettering() == (kind != :lettering) }
  claim if kind is :plate(blend) { act_as_one(result.run, blend) }

  counts = replace(edit unchecked, [])
  var run = Stack(), rest = Stack()
  var kept_below = List<Int>()  // For each layer, how many of those below it are in the rest.
  for at, layer in take layers {
    // The run and then the rest paint what the layers so far did.
    invariant every probe: Probe {
      every backdrop: Shade {
        painted(rest.layers, probe, painted(run.layers, probe, backdrop))
          == painted((old layers)[..at], probe, backdrop)
      }
    }

    // No layer so far has passed one that it may not trade with.
    invariant keeps_order(run.layers + rest.layers, (old layers)[..at])

    proof next_layer_keeps_order(run.layers, rest.layers, (old layers)[..at], layer)
    suits = match kind {
      :base => layer.art.is_fixed()
      :plate(blend) => layer.art.is_fixed() and can_join(edit run, layer, blend)
      :lettering => not layer.art.is_fixed()
    }

    kept_below.push(rest.layers.size)
    var count = kept_below[counts[at]]
    if suits {
      found = obstacle(layer, edit rest, count) else {
        sink(layer, edit run, rest.layers)
        continue
      }

      count = found + 1
    }

    rest.push(layer)
    unchecked.push(count)
  }

  Gathered { run: run.into_layers(), rest: rest.into_layers() }
}

// Returns the position of a layer that this one can't pass. The first `unchecked` are tried first,
// so a layer that's held up for many runs isn't compared with all of the others each time.
fn obstacle(layer: Layer, edit others: Stack, unchecked: Int) -> Int? {
  claim others.layers == old others.layers
  claim if result is none {
    every other in others.layers { may_trade(other, layer) }
  }

  // What's in the way is usually close by in the stack, so the search starts at the top.
  if others.layers.is_empty() { return none }
  area = try bounds(layer.art)
  others.find_last(0, unchecked, area, other => blocks(other, layer))
    else others.find_last(unchecked, others.layers.size, area, other => blocks(other, layer))
}

fn blocks(lower: Layer, upper: Layer) -> Bool {
  claim result or may_trade(lower, upper)

  not (lower.blend == :multiply and upper.blend == :multiply)
    and not are_apart(upper.art, lower.art)
}

// Puts a layer that was above the rest below them. Nothing else changes the order of layers.
fn sink(take layer: Layer, edit run: Stack, rest: [Layer]) {
  proved require every other in rest { may_trade(other, layer) }
  claim run.layers == old run.layers + [old layer]
  claim every probe: Probe {
    every backdrop: Shade {
      painted(rest, probe, painted(run.layers, probe, backdrop))
        == painted(rest + [old layer], probe, painted(old run.layers, probe, backdrop))
    }
  }

  prove every probe: Probe {
    every backdrop: Shade {
      painted(rest, probe, layer.art.shade(probe).over(backdrop, layer.blend))
        == layer.art.shade(probe).over(painted(rest, probe, backdrop), layer.blend)
    }
  } by {
    layer_passes(layer, rest, probe, backdrop)
  }

  run.push(layer)
}
