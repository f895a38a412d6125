// Small generated episodes, and a plain model of their pixels. The model works in the W3C's own
// terms, with channels that aren't multiplied by alpha, and calls none of the program's blending.
import big { Integer }
import random
import ./area { Point }
import ./art { Art, Episode, Inks }
import ./color { Color }
import ./fraction { Fraction }

pub const page_size = 6

pub data Frame { x: Int, y: Int, width: Int, height: Int }
pub data Rgba { red: u8, green: u8, blue: u8, alpha: u8 }

pub type Content = patch(Frame, Rgba) | lettering(Int, Frame) | group(List<Node>)

pub data Node { content: Content, multiplies: Bool, opacity_in_thirds: Int, mask: List<Node>? }

pub data Scene { nodes: List<Node>, lettering_count: Int }

// Scenes are crowded, and have many opaque patches and plain groups, so that every rewrite applies
// to some and only just fails to apply to others.
pub fn scene(seed: u64) -> Scene {
  var maker = Maker { rng: random.new(seed) }
  nodes = maker.nodes(9, depth: 0)
  Scene { nodes, lettering_count: maker.lettering_count }
}

type Maker { rng: random.Rng, lettering_count: Int = 0 }

fn Maker.nodes(edit self, most: Size, depth: Int) -> List<Node> {
  var nodes = List<Node>()
  for _ in 0..=@rng.below(most + 1) { nodes.push(@node(depth)) }
  if @rng.below(20) == 0 { nodes.clear() }
  nodes
}

fn Maker.node(edit self, depth: Int) -> Node {
  content: Content = match @rng.below(if depth < 2 { 8 } else { 6 }) {
    0..=3 => :patch(@box(), rgba(edit @rng))
    4 | 5 => {
      @lettering_count += 1
      :lettering(@lettering_count - 1, @box())
    }
    else => :group(@nodes(4, depth + 1))
  }

  mask_odds = if content is :group(_) { 3 } else { 8 }
  Node {
    content,
    multiplies: @rng.below(3) == 0,
    opacity_in_thirds: if @rng.below(6) == 0 { @rng.below(3) } else { 3 },
    mask: if depth < 2 and @rng.below(mask_odds) == 0 { @nodes(1, depth + 1) } else { none },
  }
}

fn Maker.box(edit self) -> Frame {
  longest = if @rng.below(3) == 0 { page_size + 2 } else { 3 }
  (width, height) = (1 + @rng.below(longest), 1 + @rng.below(longest))
  Frame {
    x: @rng.below(page_size + 3 - width) - 1,
    y: @rng.below(page_size + 3 - height) - 1,
    width,
    height,
  }
}

fn rgba(edit rng: random.Rng) -> Rgba {
  Rgba {
    red: u8(rng.below(256)),
    green: u8(51 * rng.below(6)),
    blue: u8(255 * rng.below(2)),
    alpha: if rng.below(2) == 0 { 255 } else { u8(51 * rng.below(5)) },
  }
}

pub fn Scene.source(self) -> Text { "page {page_size} {page_size}\n{source_of(@nodes)}" }

fn source_of(nodes: [Node]) -> Text {
  var text = ""
  for node in nodes {
    var settings = " opacity {node.opacity_in_thirds}/3"
    if node.multiplies { settings += " multiply" }
    if node.mask is some(mask) { settings += " mask \{\n{source_of(mask)}}" }
    text += match node.content {
      :patch(box, c) => {
        hex = [c.red, c.green, c.blue, c.alpha].map(byte => Int(byte).hex(2)).join("")
        "patch {box.source()} #{hex}{settings}\n"
      }
      :lettering(id, box) => "lettering \"{id}\" {box.source()}{settings}\n"
      :group(inner) => "group{settings} \{\n{source_of(inner)}}\n"
    }
  }

  text
}

fn Frame.source(self) -> Text { "{@x} {@y} {@width} {@height}" }

fn Frame.has(self, point: Point) -> Bool {
  0 <= point.x - @x < @width and 0 <= point.y - @y < @height
}

data Ratio { above: Integer, below: Integer }

fn ratio(above: Int, below: Int) -> Ratio {
  Ratio { above: Integer.from_int(above), below: Integer.from_int(below) }
}

fn Ratio.times(self, other: Ratio) -> Ratio {
  Ratio { above: @above.mul(other.above), below: @below.mul(other.below) }
}

fn Ratio.plus(self, other: Ratio) -> Ratio {
  Ratio {
    above: @above.mul(other.below).add(other.above.mul(@below)),
    below: @below.mul(other.below),
  }
}

fn Ratio.rest(self) -> Ratio { Ratio { above: @below.sub(@above), below: @below } }

fn Ratio.fraction(self) -> Fraction {
  Fraction.of(@above.magnitude, @below.magnitude) else panic("a channel is above 1")
}

fn Ratio.lowest(self) -> Ratio {
  fraction = @fraction()
  Ratio { above: fraction.numerator.to_integer(), below: fraction.denominator.to_integer() }
}

data Pixel { channels: List<Ratio>, alpha: Ratio }

fn Rgba.pixel(self) -> Pixel {
  Pixel { channels: [@red, @green, @blue].map(byte => ratio(byte, 255)), alpha: ratio(@alpha, 255) }
}

fn pixel_of(nodes: [Node], point: Point, inks: [Rgba]) -> Pixel {
  var below = Rgba { red: 0, green: 0, blue: 0, alpha: 0 }.pixel()
  for node in nodes {
    top = match node.content {
      :patch(box, color) => if box.has(point) { color.pixel() } else { continue }
      :lettering(id, box) => if box.has(point) { inks[id].pixel() } else { continue }
      :group(inner) => pixel_of(inner, point, inks)
    }

    var strength = top.alpha.times(ratio(node.opacity_in_thirds, 3))
    if node.mask is some(mask) { strength = strength.times(pixel_of(mask, point, inks).alpha) }
    if strength.above.is_zero() { continue }

    kept = strength.rest().times(below.alpha)
    alpha = strength.plus(kept).lowest()
    channels = List.filled_by(3, at => {
      (source, backdrop) = (top.channels[at], below.channels[at])
      blended = if node.multiplies { source.times(backdrop) } else { source }
      mixed = below.alpha.rest().times(source).plus(below.alpha.times(blended))
      total = strength.times(mixed).plus(kept.times(backdrop))
      total.times(Ratio { above: alpha.below, below: alpha.above }).lowest()
    })

    below = Pixel { channels, alpha }
  }

  below
}

// Expects each pixel of the episode to be the scene's, with random lettering.
pub fn expect_same_picture(scene: Scene, episode: Episode) {
  var rng = random.new(1)
  picture = Art.group(episode.layers)
  for y in 0..page_size {
    for x in 0..page_size {
      point = Point { x, y }
      var model_inks = List<Rgba>(), inks: Inks = Map()
      for id in 0..scene.lettering_count {
        ink = rgba(edit rng)
        model_inks.push(ink)
        inks["{id}"] = Color.of_bytes(ink.red, ink.green, ink.blue, ink.alpha)
      }

      pixel = pixel_of(scene.nodes, point, model_inks)
      parts = pixel.channels.map(channel => channel.fraction())
      expect picture.color_at(point, inks).reduced()
        == Color.of(parts[0], parts[1], parts[2], pixel.alpha.fraction())
    }
  }
}
