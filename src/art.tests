const origin = Point { x: 0, y: 0 }
const dot = Area { left: 0, top: 0, right: 1, bottom: 1 }

fn patch(color: Color) -> Art {
  :plate(Plate { tiles: [Tile { area: dot, color: Frozen.of(color) }] })
}

test "a group's layers don't see what's below the group" {
  red = Layer { art: patch(Color.of_bytes(255, 0, 0, 255)), blend: :cover }
  gray = Layer { art: patch(Color.of_bytes(85, 85, 85, 255)), blend: :multiply }
  expect Art.group([red, gray]).color_at(origin, Map()).reduced() == Color.of_bytes(85, 0, 0, 255)
  expect Art.group([red, Layer { art: :group([gray]), blend: :cover }])
      .color_at(origin, Map())
      .reduced()
    == Color.of_bytes(85, 85, 85, 255)
}

test "lettering shows only inside its area, and can be a mask" {
  inks: Inks = Map.of_pairs([("bang", Color.of_bytes(0, 0, 0, 51))])
  bang = Art.lettering(Lettering { name: "bang", area: dot })
  expect bang.color_at(origin, inks) == Color.of_bytes(0, 0, 0, 51)
  expect bang.color_at(Point { x: 1, y: 0 }, inks).is_clear()
  expect Art.masked(patch(Color.of_bytes(255, 0, 0, 255)), bang).color_at(origin, inks).reduced()
    == Color.of_bytes(255, 0, 0, 51)
}
