// Reads the text of an episode. README.md describes the language.
import big { Nat }
import codec
import scan { Scanner }
import system
import ./area { Area }
import ./art { Art, Episode, Layer, Lettering, Plate, Tile }
import ./color { Color }
import ./fraction { Fraction }
import ./shade { Blend }

// Everything that walks an episode recurses, so this keeps it within the stack.
pub const max_nesting = 1000

// All that ends a line. CR LF comes before CR, so that it counts as one ending.
pub const line_endings: List<Text> = [
  "\r\n",
  "\n",
  "\r",
  "\u{b}",
  "\u{c}",
  "\u{85}",
  "\u{2028}",
  "\u{2029}",
]

const word_bytes =
  ascii_set_where(c => c is 'a'..='z' | 'A'..='Z' | '0'..='9' | '_' | '-' | '.' | '%' | '#')

type Parser {
  input: Scanner,
  plates: Map<Text, Plate> = Map(),
  lettering_areas: Map<Text, Area> = Map(),
  nesting: Int = 0,
}

// What may follow a layer's own description.
type Settings { blend: Blend? = none, opacity: Fraction? = none, mask: Art? = none }

pub fn episode(text: Str) -> Episode {
  source = with_line_feeds(text.trim_prefix("\u{feff}"))
  var parser = Parser { input: scan.new(source, scan.Comments { line: "//" }) }
  parser.episode()
}

// The scanner only ends a comment at LF, so after any other line ending it would hide layers.
fn with_line_feeds(text: Str) -> Text {
  var lines: Text = text
  for ending in line_endings { lines = lines.replace(ending, "\n") }
  lines
}

fn Parser.episode(edit self) -> Episode {
  if not @eat("page") { fail @input.error("expected `page WIDTH HEIGHT`") }
  page = @area_from(0, 0)
  while @eat("plate") { @plate() }
  var layers = List<Layer>()
  while @input.skip_to_token() is not none { layers.push(@layer(none)) }
  Episode { page, layers }
}

fn Parser.plate(edit self) {
  start = @next_offset()
  name = @name()
  if @plates.has(name) { fail @input.error_at(start, "another plate has this name") }
  @input.expect_token("\{")
  var tiles = List<Tile>()
  while not @input.eat_token("}") {
    if not @eat("tile") { fail @input.error("expected `tile` or `}`") }
    tiles.push(@tile())
  }

  @plates[name] = Plate { tiles, sources: [name] }
}

// A patch with no name takes `group_name`, which is that of the nearest group that has one.
fn Parser.layer(edit self, group_name: Text?) -> Layer {
  if @eat("group") {
    name = @optional_name() else group_name
    settings = @settings(name)
    return settings.apply(:group(@block(name)))
  }

  art: Art = if @eat("patch") {
    sources: List<Text> = if (@optional_name() else group_name) is some(name) { [name] } else { [] }
    :plate(Plate { tiles: [@tile()], sources })
  } else if @eat("lettering") {
    :lettering(@lettering())
  } else if @eat("draw") {
    start = @next_offset()
    name = @name()
    :plate(@plates.get(name) else fail @input.error_at(start, "no plate has this name"))
  } else {
    fail @input.error("expected `patch`, `lettering`, `group` or `draw`")
  }

  @settings(group_name).apply(art)
}

fn Parser.block(edit self, group_name: Text?) -> List<Layer> {
  start = @next_offset()
  @input.expect_token("\{")
  if @nesting == max_nesting {
    fail @input.error_at(start, "groups and masks are nested more than {max_nesting} deep")
  }

  @nesting += 1
  var layers = List<Layer>()
  while not @input.eat_token("}") {
    if @input.is_at_end() { fail @input.error_at(start, "this `\{` is never closed") }
    layers.push(@layer(group_name))
  }

  @nesting -= 1
  layers
}

fn Parser.settings(edit self, group_name: Text?) -> Settings {
  var settings = Settings {}
  loop {
    start = @next_offset()
    is_repeated = if @eat("cover") {
      replace(edit settings.blend, :cover) is not none
    } else if @eat("multiply") {
      replace(edit settings.blend, :multiply) is not none
    } else if @eat("opacity") {
      replace(edit settings.opacity, @fraction()) is not none
    } else if @eat("mask") {
      replace(edit settings.mask, :group(@block(group_name))) is not none
    } else {
      return settings
    }

    if is_repeated {
      fail @input.error_at(start, "a layer has at most one blend, one opacity and one mask")
    }
  }
}

fn Settings.apply(take self, take content: Art) -> Layer {
  var art = content
  if take @opacity is some(opacity) and not opacity.is_one() { art = :faded(art, opacity) }
  if take @mask is some(mask) { art = :masked(art, mask) }
  Layer { art, blend: @blend else :cover }
}

// The same lettering may be used again, say for its shadow, but it has one declared area.
fn Parser.lettering(edit self) -> Lettering {
  start = @next_offset()
  name = @name()
  area = @area()
  if @lettering_areas.get_or_insert(name, area) != area {
    fail @input.error_at(start, "this lettering was already declared with another area")
  }

  Lettering { name, area }
}

fn Parser.tile(edit self) -> Tile { Tile { area: @area(), color: Frozen.of(@color()) } }

fn Parser.area(edit self) -> Area {
  left = @integer()
  top = @integer()
  @area_from(left, top)
}

fn Parser.area_from(edit self, left: Int, top: Int) -> Area {
  right = @far_edge(left)
  bottom = @far_edge(top)
  Area { left, top, right, bottom }
}

// Reads a width or a height, and returns where it ends.
fn Parser.far_edge(edit self, near_edge: Int) -> Int {
  start = @next_offset()
  length = @integer()
  if length < 1 {
    fail @input.error_at(start, "a width or a height has to be at least 1")
  }

  near_edge.checked_add(length) else fail @input.error_at(start, "this reaches beyond 64 bits")
}

fn Parser.integer(edit self) -> Int {
  start = @next_offset()
  @input.eat_word(word_bytes).to_int()
    else fail @input.error_at(start, "expected a whole number of pixels")
}

fn Parser.color(edit self) -> Color {
  start = @next_offset()
  if @eat("rgba") {
    @input.expect_token("(")
    color = Color.of(@fraction(), @fraction(), @fraction(), @fraction())
    @input.expect_token(")")
    return color
  }

  hex_color(@input.eat_word(word_bytes))
    else fail @input.error_at(start, "expected a color: #rrggbb, #rrggbbaa or rgba(R G B A)")
}

fn hex_color(word: Str) -> Color? {
  bytes = try codec.from_hex(try word.strip_prefix("#"))
  match bytes {
    [red, green, blue] => Color.of_bytes(red, green, blue, 255)
    [red, green, blue, alpha] => Color.of_bytes(red, green, blue, alpha)
    else => none
  }
}

fn Parser.fraction(edit self) -> Fraction {
  start = @next_offset()
  word = @input.eat_word(word_bytes)
  has_denominator = not @input.rest.starts_with("//") and @input.eat("/")
  fraction = if has_denominator {
    quotient(word, @input.eat_while(word_bytes))
  } else {
    decimal(word)
  }

  fraction
    else fail @input.error_at(start, "expected a number from 0 to 1, such as 2/3, 0.5 or 40%")
}

fn quotient(numerator: Str, denominator: Str) -> Fraction? {
  Fraction.of(try natural(numerator), try natural(denominator))
}

// Reads a number such as 1, 0.25 or 12.5%.
fn decimal(word: Str) -> Fraction? {
  (whole, after_point) = word.trim_suffix("%").cut('.')
  digits = after_point else ""
  places = digits.size + if word.ends_with("%") { 2 } else { 0 }
  Fraction.of(try natural("{whole}{digits}"), Nat.from_u64(10).pow(places))
}

// A plate's fractions grow with the layers in it, so any number of digits has to read back.
fn natural(digits: Str) -> Nat? { Nat.parse_decimal(digits, system.no_limit) }

fn Parser.name(edit self) -> Text {
  @optional_name() else fail @input.error("expected a name in double quotes")
}

fn Parser.optional_name(edit self) -> Text? {
  start = @next_offset()
  if not @input.eat("\"") { return none }
  name = @input.eat_chars_while(c => c != '"' and not c.is_unsafe_to_print())
  if name.is_empty() or not @input.eat("\"") {
    fail @input.error_at(start, "expected a name of printable text, and then a closing quote")
  }

  name
}

fn Parser.eat(edit self, keyword: Str) -> Bool { @input.eat_keyword(keyword, word_bytes) }

// Skips to the next token, and returns where it starts.
fn Parser.next_offset(edit self) -> Size {
  _ = @input.skip_to_token()
  @input.offset()
}
