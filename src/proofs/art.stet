part of art

// Art depends on no lettering but its own.
pub proof fn other_inks_are_ignored(art: Art, probe: Probe, inks: Inks) {
  spec other = Probe { ..probe, inks }

  require every lettering: Lettering {
    if art.uses_of(lettering) > 0 { probe.ink(lettering.name) == other.ink(lettering.name) }
  }

  claim art.shade(probe) == art.shade(other)

  match art {
    :plate(plate) => prove tiled(plate.tiles, probe) == tiled(plate.tiles, other)
    :lettering(lettering) => prove art.uses_of(lettering) == 1
    :group(layers) => {
      prove every layer in layers { layer.art.shade(probe) == layer.art.shade(other) } by {
        other_inks_are_ignored(layer.art, probe, inks)
      }
    }
    :faded(inner, _) => other_inks_are_ignored(inner, probe, inks)
    :masked(inner, mask) => {
      other_inks_are_ignored(inner, probe, inks)
      other_inks_are_ignored(mask, probe, inks)
    }
  }
}

// So inks that are right for these names can stand in for a probe's own.
pub proof fn only_named_inks_count(art: Art, names: [Text], inks: Inks) {
  require art.has_names_among(names)
  claim every probe: Probe {
    if every name in names { probe.ink(name) == Probe { ..probe, inks }.ink(name) } {
      art.shade(probe) == art.shade(Probe { ..probe, inks })
    }
  } by {
    other_inks_are_ignored(art, probe, inks)
  }
}
