// Turns an episode into plates, and the steps that remain for each language, by README.md's four
// stages. The first is done once, for the whole episode. The other three are done for each *sheet*,
// which is the page, or a group or a mask that remains.
import ./area { Area }
import ./art { Art, Episode, Layer, agree_in, are_alike_in, layer_count, same_lettering }
import ./bake
import ./bury
import ./merge
import ./plates
import ./split { Allowance }
import ./ungroup { ungrouped }

pub fn flatten(episode: Episode, allowance: Allowance = Allowance {}) -> Episode {
  // Each pixel of the page is exactly as it was, whatever the lettering.
  claim result.page == episode.page
  claim agree_in(result.picture(), episode.picture(), episode.page)

  // Each lettering is still a step of its own, with its name and its area, as often as it was.
  claim same_lettering(result.picture(), episode.picture())

  // 1. Groups are opened.
  var steps = flattened_sheet(ungrouped(episode.layers), episode.page, allowance)

  // Opening a group counts on each of its runs becoming one plate, so it may not pay if they don't.
  if layer_count(steps) > layer_count(episode.layers) {
    steps = flattened_sheet(episode.layers, episode.page, allowance)
  }

  Episode { page: episode.page, layers: steps }
}

fn flattened_sheet(take layers: List<Layer>, page: Area, allowance: Allowance) -> List<Layer> {
  claim bake.can_stand_for(result, old layers, :sheet, page)

  // 2. Layers sink, so that the fixed ones come together in runs.
  runs = merge.merged(layers, :sheet)

  // 3. Each run is baked. What can't be may have sheets of its own.
  baked = bake.baked_runs(runs, :sheet, page, allowance)
  var steps = List<Layer>()
  spec all = baked
  for at, step in take baked {
    invariant bake.can_stand_for(steps, all[..at], :sheet, page)

    steps.push(Layer { art: flattened_inside(take step.art, page, allowance), blend: step.blend })
  }

  // 4. Buried steps are left out.
  bury.without_buried(steps, page)
}

// Flattens the groups and masks of art that's already been baked if it could be.
fn flattened_inside(take art: Art, page: Area, allowance: Allowance) -> Art {
  proved require plates.is_tidy_if_plate(art, page)
  claim are_alike_in(result, old art, page)
  claim plates.is_tidy_if_plate(result, page)

  match take art {
    :plate(plate) => :plate(plate)
    :lettering(lettering) => :lettering(lettering)
    :group(layers) => Art.of_sheet(flattened_sheet(layers, page, allowance))
    :faded(inner, opacity) => {
      :faded(flattened_inside(bake.baked_whole(inner, page, allowance), page, allowance), opacity)
    }
    :masked(inner, mask) => :masked(
      flattened_inside(bake.baked_whole(inner, page, allowance), page, allowance),
      flattened_inside(bake.baked_whole(mask, page, allowance), page, allowance),
    )
  }
}
