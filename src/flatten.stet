// Turns an episode into plates, and the steps that remain for each language.
import ./area { Area }
import ./art { Art, Episode, Layer, Lettering, Probe, painted, same_lettering, uses_in }
import ./bury
import ./merge
import ./plates
import ./regions { agree_in }
import ./shade { Shade }
import ./ungroup { ungrouped }

pub fn flatten(episode: Episode) -> Episode {
  // Each pixel of the page is exactly as it was, whatever the lettering.
  claim result.page == episode.page
  claim agree_in(:group(result.layers), :group(episode.layers), episode.page)

  // Each lettering is still a step of its own, with its name and its area, as often as it was.
  claim same_lettering(:group(result.layers), :group(episode.layers))

  Episode { page: episode.page, layers: steps_for(ungrouped(episode.layers), episode.page) }
}

fn steps_for(layers: [Layer], region: Area) -> List<Layer> {
  claim every probe: Probe {
    if region.has(probe.point) {
      painted(result, probe, Shade.clear()) == painted(layers, probe, Shade.clear())
    }
  }

  claim every lettering: Lettering { uses_in(result, lettering) == uses_in(layers, lettering) }

  claim every step in result { bury.is_baked(step.art, region) }

  runs = merge.merged(layers)
  var steps = List<Layer>()
  for at, layer in runs {
    invariant every probe: Probe {
      if region.has(probe.point) {
        painted(steps, probe, Shade.clear()) == painted(runs[..at], probe, Shade.clear())
      }
    }

    invariant every lettering: Lettering {
      uses_in(steps, lettering) == uses_in(runs[..at], lettering)
    }

    step = baked(layer.art, region)
    if step is :plate(plate) and plate.tiles.is_empty() { continue }
    steps.push(Layer { art: step, blend: layer.blend })
  }

  bury.without_buried(steps, region)
}

// Replaces each fixed part of the art with a plate.
fn baked(art: Art, region: Area) -> Art {
  claim agree_in(result, art, region)
  claim same_lettering(result, art)
  claim bury.is_baked(result, region)

  // An empty mask has no layers, and drawing a plate in it would add one.
  if art is :group([]) { return art }
  if art.is_fixed() { return :plate(plates.bake(art, region)) }
  match art {
    :plate(_) | :lettering(_) => art
    :group(layers) => {
      steps = steps_for(layers, region)
      if steps is [only] { only.art } else { :group(steps) }
    }
    :faded(inner, opacity) => :faded(baked(inner, region), opacity)
    :masked(inner, mask) => :masked(baked(inner, region), baked(mask, region))
  }
}
