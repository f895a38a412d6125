// Turns an episode into plates, and the steps that remain for each language.
import ./area { Area }
import ./art {
  Art, Episode, Layer, Lettering, Probe, layer_count, painted, same_lettering, uses_in,
}
import ./bury
import ./merge { Ground }
import ./plates
import ./regions { agree_in }
import ./shade { Shade }
import ./split { Allowance }
import ./ungroup { ungrouped }

pub fn flatten(episode: Episode, allowance: Allowance = Allowance {}) -> Episode {
  // Each pixel of the page is exactly as it was, whatever the lettering.
  claim result.page == episode.page
  claim agree_in(:group(result.layers), :group(episode.layers), episode.page)

  // Each lettering is still a step of its own, with its name and its area, as often as it was.
  claim same_lettering(:group(result.layers), :group(episode.layers))

  var steps = steps_for(ungrouped(episode.layers), episode.page, allowance)

  // Opening a group counts on each of its runs becoming one plate, so it may not pay if they don't.
  if layer_count(steps) > layer_count(episode.layers) {
    steps = steps_for(episode.layers, episode.page, allowance)
  }

  Episode { page: episode.page, layers: steps }
}

fn steps_for(layers: [Layer], region: Area, allowance: Allowance) -> List<Layer> {
  claim stand_in_for(result, layers, :sheet, region)

  bury.without_buried(baked_stack(layers, :sheet, region, allowance), region)
}

// On this ground, the steps paint what the layers do, and they have the same lettering.
spec fn stand_in_for(steps: [Layer], layers: [Layer], ground: Ground, region: Area) -> Bool {
  (every step in steps { bury.is_baked(step.art, region) })
    and (every lettering: Lettering { uses_in(steps, lettering) == uses_in(layers, lettering) })
    and every probe: Probe {
      every backdrop: Shade {
        if region.has(probe.point) and ground.allows(backdrop) {
          painted(steps, probe, backdrop) == painted(layers, probe, backdrop)
        }
      }
    }
}

fn baked_stack(layers: [Layer], ground: Ground, region: Area, allowance: Allowance) -> List<Layer> {
  claim stand_in_for(result, layers, ground, region)

  runs = merge.merged(layers, ground)
  var steps = List<Layer>()
  for at, layer in runs {
    invariant stand_in_for(steps, runs[..at], ground, region)

    more = baked_layer(layer, if at == 0 { ground } else { :layers }, region, allowance)
    proof merge.stacks_add(steps, more)
    steps.append(more)
  }

  steps
}

// Returns one step for a layer of a merged stack, or none if it's clear, or several if it's a run
// that's too intricate for one plate.
fn baked_layer(layer: Layer, ground: Ground, region: Area, allowance: Allowance) -> List<Layer> {
  proved require ground == :sheet or merge.can_unpack(layer)
  claim stand_in_for(result, [layer], ground, region)

  step: Art = match layer.art {
    :group([only]) => baked(only.art, region, allowance)
    :group(run) if run.size > 1 and layer.art.is_fixed() => {
      :plate(
        plates.bake_within(layer.art, region, allowance.max_tiles(layer.art))
          else return baked_in_two(run, ground, region, allowance)
      )
    }
    else => baked(layer.art, region, allowance)
  }

  if step is :plate(plate) and plate.tiles.is_empty() { return [] }
  [Layer { art: step, blend: layer.blend }]
}

// The upper part is merged again, since its blends may have depended on what's in the lower.
fn baked_in_two(run: [Layer], ground: Ground, region: Area, allowance: Allowance) -> List<Layer> {
  require run.size > 1
  claim stand_in_for(result, run, ground, region)

  size = split.lower_size(run, region)
  lower = baked_stack(run[..size], ground, region, allowance)
  upper = baked_stack(run[size..], :layers, region, allowance)
  proof merge.stacks_add(run[..size], run[size..])
  proof merge.stacks_add(lower, upper)
  lower + upper
}

// Replaces each fixed part of the art with a plate, or if that's too intricate, each part of that.
fn baked(art: Art, region: Area, allowance: Allowance) -> Art {
  claim agree_in(result, art, region)
  claim same_lettering(result, art)
  claim bury.is_baked(result, region)

  // An empty mask has no layers, and drawing a plate in it would add one.
  if art is :group([]) { return art }
  if art is not :plate(_)
      and art.is_fixed()
      and plates.bake_within(art, region, allowance.max_tiles(art)) is some(plate) {
    return :plate(plate)
  }

  match art {
    // This has no limit, since splitting one layer would add another.
    :plate(_) => :plate(plates.bake(art, region))
    :lettering(_) => art
    :group(layers) => {
      steps = steps_for(layers, region, allowance)
      if steps is [only] { only.art } else { :group(steps) }
    }
    :faded(inner, opacity) => :faded(baked(inner, region, allowance), opacity)
    :masked(inner, mask) => :masked(baked(inner, region, allowance), baked(mask, region, allowance))
  }
}
