// Bakes each run of a merged stack into a plate, and splits a run that's too intricate for one.
// Any other layer that can't be a plate is left as it is, for src/flatten.stet to look inside.
import ./area { Area }
import ./art { Art, Layer, Probe, are_alike_in, painted, same_lettering }
import ./merge { Ground }
import ./plates
import ./shade { Shade }
import ./split { Allowance }

// On this ground, the steps paint what the layers do, and they have the same lettering.
pub spec fn can_stand_for(steps: [Layer], layers: [Layer], ground: Ground, page: Area) -> Bool {
  plates.are_draws_tidy(steps, page)
    and same_lettering(:group(steps), :group(layers))
    and every probe: Probe {
      every backdrop: Shade {
        if page.has(probe.point) and ground.allows(backdrop) {
          painted(steps, probe, backdrop) == painted(layers, probe, backdrop)
        }
      }
    }
}

// Takes what `merge.merged` returned for this ground: a group for each run of fixed layers, and
// the layers with lettering between those.
pub fn baked_runs(
  take runs: List<Layer>,
  ground: Ground,
  page: Area,
  allowance: Allowance,
) -> List<Layer> {
  // A run that's split loses its group, so its layers have to paint the same without it. The first
  // run on a clear sheet always does, whatever its blends, since its group is just another clear
  // sheet. `merged` sees to it that each of the others does.
  proved require every at, run in runs { (at == 0 and ground == :sheet) or merge.can_unpack(run) }
  claim can_stand_for(result, old runs, ground, page)

  var steps = List<Layer>()
  for at, run in take runs {
    invariant can_stand_for(steps, (old runs)[..at], ground, page)

    more = steps_for_run(run, if at == 0 { ground } else { :layers }, page, allowance)
    proof merge.stacks_add(steps, more)
    steps.append(more)
  }

  steps
}

// Returns one step, or none if its plate is empty, or several if the run had to be split.
fn steps_for_run(take run: Layer, ground: Ground, page: Area, allowance: Allowance) -> List<Layer> {
  proved require ground == :sheet or merge.can_unpack(run)
  claim can_stand_for(result, [old run], ground, page)

  // Only the run's own group can be split. If its one layer is another group, that has to stay.
  is_several = run.art is :group(layers) and layers.size > 1
  content = match take run.art {
    :group(layers) => Art.of_sheet(layers)
    other => other
  }

  art = baked_whole(content, page, allowance)
  match art {
    :plate(plate) if plate.tiles.is_empty() => []
    :group(layers) if is_several and art.is_fixed() => split_in_two(layers, ground, page, allowance)
    else => [Layer { art, blend: run.blend }]
  }
}

// The upper part is merged again, since its blends may have depended on what's in the lower.
fn split_in_two(run: [Layer], ground: Ground, page: Area, allowance: Allowance) -> List<Layer> {
  require run.size > 1
  claim can_stand_for(result, run, ground, page)

  size = split.lower_size(run, page)
  lower = baked_runs(merge.merged(run[..size], ground), ground, page, allowance)
  upper = baked_runs(merge.merged(run[size..], :layers), :layers, page, allowance)
  proof merge.stacks_add(run[..size], run[size..])
  proof merge.stacks_add(lower, upper)
  lower + upper
}

// Returns the art as one plate, or as it is if it has lettering or is too intricate.
pub fn baked_whole(take art: Art, page: Area, allowance: Allowance) -> Art {
  claim are_alike_in(result, old art, page)
  claim plates.is_tidy_if_plate(result, page)
  claim result is :plate(_) or result == old art

  // An empty mask has no layers, and drawing a plate in it would add one.
  if art is :group([]) or not art.is_fixed() { return art }

  // A plate has no limit, since splitting one layer would add another.
  if art is :plate(_) { return :plate(plates.bake(art, page)) }
  :plate(plates.bake_within(art, page, allowance.max_tiles(art)) else return art)
}
