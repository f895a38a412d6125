// Small generated episodes, and a plain model of their pixels. The model works in the W3C's own
// terms, with channels that aren't multiplied by alpha, and calls none of the program's blending.
import big { Integer }
import random
import ./area { Area, Point }
import ./art { Episode, Inks, Layer, Lettering }
import ./color { Color }
import ./fraction { Fraction }
import ./image

pub const page_size = 6

pub data Frame { x: Int, y: Int, width: Int, height: Int }
pub data Share { above: Int, below: Int }
pub data Rgba { red: Share, green: Share, blue: Share, alpha: Share }
pub data Swatch { box: Frame, color: Rgba }

// A lettering or a plate is given by its position in the scene's list of them.
pub type Content = patch(Swatch) | lettering(Int) | draw(Int) | group(List<Node>)

pub data Node { content: Content, multiplies: Bool, opacity: Share, mask: List<Node>? }

pub data Scene { plates: List<List<Swatch>>, letterings: List<Frame>, nodes: List<Node>, seed: u64 }

// Most small scenes miss any one rewrite, so a test may try ten for each seed that it's given. No
// two seeds share any of their ten.
pub fn ten_seeds(seed: u32) -> List<u64> {
  List.filled_by(10, round => u64(Int(seed) * 10 + round))
}

// Scenes are crowded, and have many opaque patches and plain groups, so that every rewrite applies
// to some and only just fails to apply to others.
pub fn scene(seed: u64) -> Scene {
  var maker = Maker { rng: random.new(seed) }
  for _ in 0..maker.rng.below(3) { maker.add_plate() }
  nodes = maker.nodes(9, depth: 0)
  Scene { plates: maker.plates, letterings: maker.letterings, nodes, seed }
}

// Panels inside panels, mostly with hard outlines, and with much lettering that crosses them.
pub fn panel_scene(seed: u64) -> Scene {
  var maker = Maker { rng: random.new(seed) }
  nodes = [maker.node(depth: 2), maker.panel(depth: 0)]
  Scene { plates: [], letterings: maker.letterings, nodes, seed }
}

// Art and lettering that large opaque patches then paint over, on the page and inside groups.
pub fn repainted_scene(seed: u64) -> Scene {
  var maker = Maker { rng: random.new(seed) }
  maker.add_plate()
  nodes = maker.repainted(depth: 0)
  Scene { plates: maker.plates, letterings: maker.letterings, nodes, seed }
}

type Maker { rng: random.Rng, plates: List<List<Swatch>> = [], letterings: List<Frame> = [] }

// A plate may have no tiles, or clear ones, or some that overlap.
fn Maker.add_plate(edit self) {
  var tiles = List<Swatch>()
  for _ in 0..@rng.below(5) { tiles.push(@swatch()) }
  @plates.push(tiles)
}

fn Maker.nodes(edit self, most: Size, depth: Int) -> List<Node> {
  var nodes = List<Node>()
  for _ in 0..=@rng.below(most + 1) { nodes.push(@node(depth)) }
  if @rng.below(20) == 0 { nodes.clear() }
  nodes
}

fn Maker.node(edit self, depth: Int) -> Node {
  content: Content = match @rng.below(if depth < 2 { 8 } else { 6 }) {
    0 if not @plates.is_empty() => :draw(@rng.below(@plates.size))
    0..=3 => :patch(@swatch())
    4 | 5 => :lettering(@lettering())
    else => :group(@nodes(4, depth + 1))
  }

  mask_odds = if content is :group(_) { 3 } else { 8 }
  Node {
    content,
    multiplies: @rng.below(3) == 0,
    opacity: if @rng.below(6) == 0 { share(edit @rng) } else { one },
    mask: if depth < 2 and @rng.below(mask_odds) == 0 { @nodes(1, depth + 1) } else { none },
  }
}

fn Maker.panel(edit self, depth: Int) -> Node {
  var outline = List<Node>(), inside = List<Node>()
  for _ in 0..[1, 1, 1, 2, 0][@rng.below(5)] {
    var swatch = @swatch()
    swatch.color.alpha = one
    outline.push(plain(:patch(swatch)))
  }

  for _ in 0..@rng.below(7) {
    inside.push(match @rng.below(6) {
      0 if depth < 3 => @panel(depth + 1)
      0..=2 => plain(:lettering(@lettering()))
      3 => plain(:patch(@swatch()))
      else => @node(depth: 1)
    })
  }

  Node { ..plain(:group(inside)), mask: outline }
}

fn Maker.repainted(edit self, depth: Int) -> List<Node> {
  var nodes = List<Node>()
  for _ in 0..=@rng.below(3) {
    var old_art = @node(depth: 1)
    if depth < 2 and @rng.below(3) == 0 { old_art.content = :group(@repainted(depth + 1)) }
    nodes.push(old_art)
    nodes.push(plain(:lettering(@lettering())))
    var paint = @swatch()
    paint.box = Frame { x: @rng.below(4) - 1, y: @rng.below(4) - 1, width: 5, height: 5 }
    paint.color.alpha = one
    nodes.push(plain(:patch(paint)))
  }

  nodes
}

fn plain(take content: Content) -> Node {
  Node { content, multiplies: false, opacity: one, mask: none }
}

// One in three is used again, and one new one in eight is far off the page.
fn Maker.lettering(edit self) -> Int {
  if not @letterings.is_empty() and @rng.below(3) == 0 { return @rng.below(@letterings.size) }
  var box = @box()
  if @rng.below(8) == 0 {
    distance = [-9_000_000_000, -500, 500, 9_000_000_000][@rng.below(4)]
    if @rng.below(2) == 0 { box.x += distance } else { box.y += distance }
  }

  @letterings.push(box)
  @letterings.size - 1
}

fn Maker.swatch(edit self) -> Swatch { Swatch { box: @box(), color: rgba(edit @rng) } }

fn Maker.box(edit self) -> Frame {
  longest = if @rng.below(3) == 0 { page_size + 2 } else { 3 }
  (width, height) = (1 + @rng.below(longest), 1 + @rng.below(longest))
  Frame {
    x: @rng.below(page_size + 3 - width) - 1,
    y: @rng.below(page_size + 3 - height) - 1,
    width,
    height,
  }
}

const zero = Share { above: 0, below: 1 }
const one = Share { above: 1, below: 1 }

// This is below 1, and may be 0.
fn share(edit rng: random.Rng) -> Share {
  below = [3, 3, 4, 7, 1000][rng.below(5)]
  Share { above: rng.below(below), below }
}

// One color in four has fractions that hex may not be able to spell.
fn rgba(edit rng: random.Rng) -> Rgba {
  is_opaque = rng.below(2) == 0
  if rng.below(4) == 0 {
    (red, green, blue) = (share(edit rng), share(edit rng), share(edit rng))
    return Rgba { red, green, blue, alpha: if is_opaque { one } else { share(edit rng) } }
  }

  Rgba {
    red: Share { above: rng.below(256), below: 255 },
    green: Share { above: rng.below(6), below: 5 },
    blue: Share { above: rng.below(2), below: 1 },
    alpha: if is_opaque { one } else { Share { above: rng.below(5), below: 5 } },
  }
}

// Some names look like a comment, an escape or a name that the writer gives to a plate.
pub fn name_of(id: Int) -> Text { ["plate-", "대사 ", "// ", " \\"][id % 4] + "{id + 1}" }

pub fn Scene.source(self) -> Text {
  var rng = random.new(@seed), text = "page {page_size} {page_size}\n"
  for id, tiles in @plates {
    text += "plate \"{name_of(id)}\" \{\n"
    for tile in tiles { text += "tile {tile.source(edit rng)}\n" }
    text += "}\n"
  }

  text + @source_of(@nodes, edit rng)
}

// Where the language has several ways to write something, `rng` chooses one.
fn Scene.source_of(self, nodes: [Node], edit rng: random.Rng) -> Text {
  var text = ""
  for node in nodes {
    var settings: List<Text> = [
      if node.multiplies { " multiply" } else { ["", " cover"][rng.below(2)] },
    ]
    if node.opacity != one or rng.below(2) == 0 {
      settings.push(" opacity {node.opacity.source(edit rng)}")
    }

    if node.mask is some(mask) { settings.push(" mask \{\n{@source_of(mask, edit rng)}}") }
    rng.shuffle(edit settings)
    name = if rng.below(2) == 0 { " \"{name_of(rng.below(8))}\"" } else { "" }
    text += match node.content {
      :patch(swatch) => "patch{name} {swatch.source(edit rng)}"
      :lettering(id) => "lettering \"{name_of(id)}\" {@letterings[id].source()}"
      :draw(id) => "draw \"{name_of(id)}\""
      :group(_) => "group{name}"
    }

    text += settings.join("")
    if node.content is :group(inner) { text += " \{\n{@source_of(inner, edit rng)}}" }
    text += separator(edit rng)
  }

  text
}

// Everything that Unicode says must end a line.
pub const line_endings: List<Text> = [
  "\n",
  "\r\n",
  "\r",
  "\u{b}",
  "\u{c}",
  "\u{85}",
  "\u{2028}",
  "\u{2029}",
]

// A comment neither adds a layer or a setting, nor hides one that's on a later line.
fn separator(edit rng: random.Rng) -> Text {
  if rng.below(4) == 0 { return " " }
  comment =
    ["", "", "//", "// multiply", `// lettering "unused" 0 0 9 9`, `// 대사 "`][rng.below(6)]
  comment + line_endings[rng.below(line_endings.size)]
}

fn Swatch.source(self, edit rng: random.Rng) -> Text {
  parts = [@color.red, @color.green, @color.blue, @color.alpha]
  if parts.any(part => 255 % part.below != 0) {
    var numbers = List<Text>()
    for part in parts { numbers.push(part.source(edit rng)) }
    return "{@box.source()} rgba({numbers.join(" ")})"
  }

  size = if @color.alpha == one and rng.below(2) == 0 { 3 } else { 4 }
  hex = parts[..size].map(part => (part.above * 255 / part.below).hex(2)).join("")
  "{@box.source()} #{hex}"
}

fn Share.source(self, edit rng: random.Rng) -> Text {
  thousandths = @above * 1000 / @below
  match if 1000 % @below == 0 { rng.below(3) } else { 2 } {
    0 => "{thousandths / 1000}.{(thousandths % 1000).zero_pad(3)}"
    1 => "{thousandths / 10}.{thousandths % 10}%"
    else => if @below == 1 { "{@above}" } else { "{@above}/{@below}" }
  }
}

fn Frame.source(self) -> Text { "{@x} {@y} {@width} {@height}" }

fn Frame.has(self, point: Point) -> Bool {
  0 <= point.x - @x < @width and 0 <= point.y - @y < @height
}

data Ratio { above: Integer, below: Integer }

fn Share.ratio(self) -> Ratio {
  Ratio { above: Integer.from_int(@above), below: Integer.from_int(@below) }
}

fn Ratio.times(self, other: Ratio) -> Ratio {
  Ratio { above: @above.mul(other.above), below: @below.mul(other.below) }
}

fn Ratio.plus(self, other: Ratio) -> Ratio {
  Ratio {
    above: @above.mul(other.below).add(other.above.mul(@below)),
    below: @below.mul(other.below),
  }
}

fn Ratio.rest(self) -> Ratio { Ratio { above: @below.sub(@above), below: @below } }

fn Ratio.fraction(self) -> Fraction {
  Fraction.of(@above.magnitude, @below.magnitude) else panic("a channel is above 1")
}

fn Ratio.lowest(self) -> Ratio {
  fraction = @fraction()
  Ratio { above: fraction.numerator.to_integer(), below: fraction.denominator.to_integer() }
}

data Pixel { channels: List<Ratio>, alpha: Ratio }

fn Rgba.pixel(self) -> Pixel {
  Pixel { channels: [@red, @green, @blue].map(part => part.ratio()), alpha: @alpha.ratio() }
}

fn Pixel.color(self) -> Color {
  parts = @channels.map(channel => channel.fraction())
  Color.of(parts[0], parts[1], parts[2], @alpha.fraction())
}

fn Scene.pixel_of(self, nodes: [Node], point: Point, inks: [Rgba]) -> Pixel {
  var below = Rgba { red: zero, green: zero, blue: zero, alpha: zero }.pixel()
  for node in nodes {
    top = match node.content {
      :patch(swatch) => if swatch.box.has(point) { swatch.color.pixel() } else { continue }
      :lettering(id) => if @letterings[id].has(point) { inks[id].pixel() } else { continue }
      :draw(id) => (@plates[id].last_where(tile => tile.box.has(point)) else continue).color.pixel()
      :group(inner) => @pixel_of(inner, point, inks)
    }

    var strength = top.alpha.times(node.opacity.ratio())
    if node.mask is some(mask) {
      strength = strength.times(@pixel_of(mask, point, inks).alpha)
    }

    if strength.above.is_zero() { continue }

    kept = strength.rest().times(below.alpha)
    alpha = strength.plus(kept).lowest()
    channels = List.filled_by(3, at => {
      (source, backdrop) = (top.channels[at], below.channels[at])
      blended = if node.multiplies { source.times(backdrop) } else { source }
      mixed = below.alpha.rest().times(source).plus(below.alpha.times(blended))
      total = strength.times(mixed).plus(kept.times(backdrop))
      total.times(Ratio { above: alpha.below, below: alpha.above }).lowest()
    })

    below = Pixel { channels, alpha }
  }

  below
}

// Expects each pixel of the episode to be the scene's, with random lettering.
pub fn expect_same_picture(scene: Scene, episode: Episode) {
  var rng = random.new(1)
  picture = episode.picture()
  for y in 0..page_size {
    for x in 0..page_size {
      point = Point { x, y }
      var model_inks = List<Rgba>(), inks: Inks = Map()
      for id in 0..scene.letterings.size {
        ink = rgba(edit rng)
        model_inks.push(ink)
        inks[name_of(id)] = ink.pixel().color()
      }

      expect picture.color_at(point, inks).reduced()
        == scene.pixel_of(scene.nodes, point, model_inks).color()
    }
  }
}

// Makes an image for each lettering, of any size that fits. Many pixels repeat the one before.
pub fn Scene.images(self) -> List<image.Image> {
  var rng = random.new(@seed), images = List<image.Image>(), pixel = image.clear
  for box in @letterings {
    width = if rng.below(2) == 0 { box.width } else { 1 + rng.below(box.width) }
    height = if rng.below(2) == 0 { box.height } else { 1 + rng.below(box.height) }
    var rows = List.filled(height, List<image.Pixel>())
    for edit row in rows {
      for _ in 0..width {
        if rng.below(2) == 0 { pixel = any_pixel(edit rng) }
        row.push(pixel)
      }
    }

    images.push(image.Image.new(width, rows))
  }

  images
}

fn any_pixel(edit rng: random.Rng) -> image.Pixel {
  image.Pixel {
    red: u8(rng.below(256)),
    green: u8(rng.below(256)),
    blue: u8(255 * rng.below(2)),
    alpha: u8([0, 1, 255, rng.below(256), rng.below(256)][rng.below(5)]),
  }
}

// An image moves in from the near side for as long as the far margin would be no smaller.
fn near_margin(room: Int, size: Int) -> Int {
  var near = 0
  while room - size - (near + 1) >= near + 1 { near += 1 }
  near
}

fn ink_at(box: Frame, picture: image.Image, point: Point) -> Rgba {
  row = picture.rows.get(point.y - box.y - near_margin(box.height, picture.height()))
  pixel = row?.get(point.x - box.x - near_margin(box.width, picture.width)) else image.clear
  parts =
    [pixel.red, pixel.green, pixel.blue, pixel.alpha].map(above => Share { above, below: 255 })
  Rgba { red: parts[0], green: parts[1], blue: parts[2], alpha: parts[3] }
}

// Counts the halfway marks between bytes that the number has reached.
fn Ratio.byte(self) -> u8 {
  var byte = 0
  while @above.mul_int(510).compare(@below.mul_int(2 * byte + 1)) >= 0 { byte += 1 }
  u8(byte)
}

// Returns the rows of the whole page, as they should be published.
pub fn Scene.rendered(self) -> List<List<image.Pixel>> {
  images = @images()
  List.filled_by(page_size, y => List.filled_by(page_size, x => {
    point = Point { x, y }
    inks = List.filled_by(images.size, id => ink_at(@letterings[id], images[id], point))
    exact = @pixel_of(@nodes, point, inks)
    (bytes, alpha) = (exact.channels.map(channel => channel.byte()), exact.alpha.byte())
    if alpha == 0 { return image.Pixel { red: 0, green: 0, blue: 0, alpha: 0 } }
    image.Pixel { red: bytes[0], green: bytes[1], blue: bytes[2], alpha }
  }))
}

// Lists each use of a lettering, whether or not it can show.
fn lettering_ids(nodes: [Node]) -> List<Int> {
  var ids = List<Int>()
  for node in nodes {
    if node.content is :lettering(id) { ids.push(id) }
    if node.content is :group(inner) { ids += lettering_ids(inner) }
    if node.mask is some(mask) { ids += lettering_ids(mask) }
  }

  ids
}

// Expects the episode to use each of the scene's letterings as often as the scene does.
pub fn expect_same_lettering(scene: Scene, episode: Episode) {
  expected = lettering_ids(scene.nodes).map(id => {
    Frame { x, y, width, height } = scene.letterings[id]
    Lettering {
      name: name_of(id),
      area: Area { left: x, top: y, right: x + width, bottom: y + height },
    }
  })

  expect episode.picture().letterings().sorted_by(lettering => lettering.name[..])
    == expected.sorted_by(lettering => lettering.name[..])
}

// Whether a step is buried and has no lettering. This looks at each pixel, and not at tiles' edges.
pub fn is_buried(steps: [Layer], at: Int, page: Area) -> Bool {
  if not steps[at].art.is_fixed() { return false }
  for y in 0..page.bottom {
    for x in 0..page.right {
      point = Point { x, y }
      is_hidden = steps[at + 1..].any(
        later => later.blend == :cover
          and later.art is :plate(_)
          and later.art.color_at(point, Map()).is_opaque()
      )
      if not is_hidden and not steps[at].art.color_at(point, Map()).is_clear() { return false }
    }
  }

  true
}

test "the scenes often use each part of the language" {
  scenes = List.filled_by(100, seed => scene(u64(seed)))
  for word in ["tile", "draw", "rgba(", "mask", "cover", "%", "0.", "opacity 0/"] {
    expect scenes.count(each => each.source().contains(word)) >= 10
  }

  expect scenes.count(each => lettering_ids(each.nodes).size > each.letterings.size) >= 10
  expect scenes.count(each => each.letterings.any(box => (box.x + box.y).abs() > 100)) >= 10
}
