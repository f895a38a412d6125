// Why a few pixels of an even region stand for all of it.
part of compare

spec fn Images.are_used_for(self, names: Set<Text>, probe: Probe, trial: Trial) -> Bool {
  every name in names { probe.ink(name) == @shade(name, trial, probe) }
}

spec fn Images.agree_at(
  self,
  first: Art,
  second: Art,
  names: Set<Text>,
  trial: Trial,
  point: Point,
) -> Bool {
  every probe: Probe {
    if probe.point == point and @are_used_for(names, probe, trial) {
      first.shade(probe) == second.shade(probe)
    }
  }
}

proof fn corner_stands_for_all(
  images: Images,
  first: Art,
  second: Art,
  names: Set<Text>,
  trial: Trial,
  region: Area,
  point: Point,
) {
  spec span = if trial == :blank { 1 } else { image_size }

  require regions.is_uniform(first, region), regions.is_uniform(second, region), region.has(point)
  require every near: Point {
    if region.has(near) and near.x < region.left + span and near.y < region.top + span {
      images.agree_at(first, second, names, trial, near)
    }
  }

  claim images.agree_at(first, second, names, trial, point)

  // Each image has the same color at this pixel, which is one of those that were compared.
  twin = if trial == :blank {
    region.corner()
  } else {
    Point {
      x: region.left + (point.x - region.left) % image_size,
      y: region.top + (point.y - region.top) % image_size,
    }
  }

  prove every probe: Probe {
    if probe.point == point and images.are_used_for(names, probe, trial) {
      first.shade(probe) == second.shade(probe)
    }
  } by {
    moved = Probe { ..probe, point: twin }
    prove every name: Text {
      images.shade(name, trial, probe) == images.shade(name, trial, moved)
    }

    prove first.shade(moved) == second.shade(moved)
  }
}
