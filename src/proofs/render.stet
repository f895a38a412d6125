part of render

proof fn only_named_inks_count(part: Art, names: [Text], inks: Inks) {
  require has_names(names, part)
  claim every probe: Probe {
    if every name in names { probe.ink(name) == Probe { ..probe, inks }.ink(name) } {
      part.shade(probe) == part.shade(Probe { ..probe, inks })
    }
  } by {
    art.other_inks_are_ignored(part, probe, inks)
  }
}
