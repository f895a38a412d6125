import ./matching
import ./model
import ./parse
import ./write

// The steps on one line, with each plate shown as the names of the patches in it.
fn outline(layers: [Layer]) -> Text {
  layers
    .map(layer => outline_of(layer.art) + if layer.blend == :multiply { "*" } else { "" })
    .join(" ")
}

fn outline_of(art: Art) -> Text {
  match art {
    :plate(plate) => "[{plate.sources.join(" ")}]"
    :lettering(lettering) => lettering.name
    :group(layers) => "({outline(layers)})"
    :faded(inner, opacity) => "{outline_of(inner)}@{opacity.text()}"
    :masked(inner, mask) => "{outline_of(inner)}&{outline_of(mask)}"
  }
}

fn steps(layers: Str) -> Text {
  outline(flatten(parse.episode("page 100 100 {layers}")).layers)
}

// Baking

test "a fixed group becomes one plate, with its opacity and its mask" {
  expect steps("""
    group opacity 1/2 mask \{ patch 0 0 5 5 #00000080 } \{
      patch "a" 0 0 9 9 #ff0000
      patch "b" 0 0 9 9 #808080 multiply
    }
    """)
    == "[a b]"
}

test "art that lettering masks isn't merged with it" {
  expect steps(`patch "fire" 0 0 9 9 #ff0000 mask { lettering "BANG" 0 0 9 9 }`) == "[fire]&BANG"
}

test "art that never shows is dropped, but lettering never is" {
  expect steps(`patch "bleed" 100 0 9 9 #ff0000 lettering "OFF" 100 0 9 9 opacity 0`) == "OFF@0"
}

test "an empty plate stays where it's masked by lettering, or masks it" {
  expect steps(`patch "bleed" 100 0 9 9 #ff0000 mask { lettering "A" 0 0 9 9 }`) == "[bleed]&A"
  expect steps(`lettering "A" 0 0 9 9 mask { patch "bleed" 100 0 9 9 #ff0000 }`) == "A&[bleed]"
}

test "an empty mask gets no plate" { expect steps(`lettering "A" 0 0 9 9 mask {}`) == "A&()" }

test "a patch is listed under the nearest name, unless it only shapes the plate as a mask" {
  patch = "patch 0 0 9 9 #ff0000"
  expect steps("group \"outer\" \{ group \"inner\" \{ {patch} } patch \"own\" 0 0 1 1 #000000 }")
    == "[inner own]"
  expect steps(`patch "art" 0 0 9 9 #ff0000 mask { patch "edge" 0 0 5 5 #000000 }`) == "[art]"
}

// Merging

const paper = `patch "paper" 0 0 100 100 #ffffff`
const hello = `lettering "HELLO" 10 10 20 20`

test "a fixed layer passes lettering only if it's outside the declared area" {
  expect steps("{paper} {hello} patch \"tree\" 30 10 9 9 #00ff00") == "[paper tree] HELLO"
  expect steps("{paper} {hello} patch \"tree\" 29 29 9 9 #00ff00") == "[paper] HELLO [tree]"
}

test "a fixed layer passes lettering that it overlaps if both multiply" {
  dusk = `patch "dusk" 0 0 100 100 #8080ff`
  expect steps("{paper} {hello} multiply {dusk} multiply") == "[paper dusk] HELLO*"
  expect steps("{paper} {hello} {dusk} multiply") == "[paper] HELLO [dusk]*"
  expect steps("{paper} {hello} multiply {dusk} opacity 1/2") == "[paper] HELLO* [dusk]"
}

test "layers that overlap keep their order, even where no pixel would show a change" {
  tree = `patch "tree" 10 10 9 9 #00ff00`
  expect steps("{paper} {hello} opacity 0 {tree}") == "[paper] HELLO@0 [tree]"
  expect steps("{tree} {hello} lettering \"BYE\" 10 10 9 9 {paper}") == "HELLO BYE [paper]"
  (bush, door) = (`patch "bush" 9 10 9 9 #00ff00`, `patch "door" 10 10 20 20 #ffffff`)
  expect steps("{bush} {hello} lettering \"BYE\" 10 10 9 9 {door}") == "[bush] HELLO BYE [door]"
}

test "a layer can't pass one that's held up" {
  expect steps("{paper} {hello} patch \"arm\" 25 25 20 5 #ff0000 patch \"hand\" 44 25 5 5 #00ff00")
    == "[paper] HELLO [arm hand]"
}

test "a frame is apart from the lettering inside it" {
  frame = `group "frame" { patch 9 9 1 22 #000000 patch 30 9 1 22 #000000 }`
  expect steps("{paper} {hello} {frame}") == "[paper frame] HELLO"
}

test "what lies over different letterings shares a plate" {
  second =
    `patch "room" 0 50 100 50 #cccccc lettering "BYE" 10 60 20 20 patch "cup" 15 65 5 5 #0000ff`
  expect steps("{paper} {hello} patch \"leaf\" 15 15 5 5 #00ff00 {second}")
    == "[paper room] HELLO BYE [leaf cup]"
}

test "shading joins a plate that covers only where that plate is opaque" {
  (hero, shading) =
    (`patch "hero" 20 20 30 30 #ff0000`, `patch "shading" 25 25 9 9 #808080 multiply`)
  expect steps("{paper} {hello} {hero} {shading}") == "[paper] HELLO [hero shading]"
  expect steps("{paper} {hello} {hero} opacity 99% {shading}") == "[paper] HELLO [hero] [shading]*"
}

// Opening groups

const room = `patch "room" 0 0 50 50 #cccccc`

fn grouped(settings: Str, layers: Str) -> Text { "group {settings} \{ {layers} }" }

test "a plain group is opened, however deep it is" {
  expect steps("{paper} {grouped("", grouped("", "{room} {hello}"))}") == "[paper room] HELLO"
}

test "a faded group stays, with its own plates" {
  expect steps("{paper} {grouped("opacity 1/2", "{room} {hello} patch \"cup\" 40 0 5 5 #0000ff")}")
    == "[paper] ([room cup] HELLO)@1/2"
}

test "lettering that multiplies leaves its group only if it lies on opaque art, or on nothing" {
  expect steps("{paper} {grouped("", "{room} {hello} multiply")}") == "[paper room] HELLO*"
  expect steps("{paper} {grouped("", "{hello} multiply")}") == "[paper] HELLO"
  expect steps("{paper} {grouped("", "{room} opacity 1/2 {hello} multiply")}")
    == "[paper] ([room] HELLO*)"
}

test "a group that multiplies is opened only if nothing in it covers anything" {
  expect steps("{paper} {grouped("multiply", "{room} {hello} multiply")}") == "[paper room] HELLO*"
  expect steps("{paper} {grouped("multiply", "{room} {hello}")}") == "[paper] ([room] HELLO)*"
}

test "shading among a group's fixed layers doesn't keep it closed" {
  shading = `patch "shading" 40 40 20 20 #808080 multiply`
  expect steps("{paper} {grouped("", "{room} {shading} {hello}")}") == "[paper room shading] HELLO"
}

fn panel(color: Str, layers: Str) -> Text {
  grouped("mask \{ patch \"edge\" 0 0 40 40 {color} }", layers)
}

test "a panel's outline is baked into its art, and stays only on lettering that crosses it" {
  bang = `lettering "BANG" 30 30 20 20 multiply`
  expect steps("{paper} {panel("#000000", "{room} {hello} {bang}")}")
    == "[paper room] HELLO BANG&[edge]*"
}

test "a panel stays closed if the copies of its outline would cost more than opening it saves" {
  (bang, cup) = (`lettering "BANG" 30 30 20 20 `, `patch "cup" 0 0 5 5 #0000ff`)
  expect steps("{paper} {panel("#000000", "{room} {bang.repeat(2)}")}")
    == "[paper room] BANG&[edge] BANG&[edge]"
  expect steps("{paper} {panel("#000000", "{room} {bang.repeat(3)}")}")
    == "[paper] ([room] BANG BANG BANG)&[edge]"
  expect steps("{paper} {panel("#000000", "{room} {cup} {bang.repeat(3)}")}")
    == "[paper room cup] BANG&[edge] BANG&[edge] BANG&[edge]"
  expect steps("{paper} {panel("#000000", "{room} {cup} {cup} {bang.repeat(4)}")}")
    == "[paper] ([room cup] BANG BANG BANG BANG)&[edge]"
}

test "art that a panel cuts off isn't in the way" {
  outside = `lettering "OUTSIDE" 40 0 9 9`
  expect steps("{paper} {outside} {panel("#000000", "{room} {hello}")}")
    == "[paper room] OUTSIDE HELLO"
}

test "a soft mask, or one with lettering, stays on its whole group" {
  expect steps("{paper} {panel("#000000fe", "{room} {hello}")}") == "[paper] ([room] HELLO)&[edge]"
  expect steps(grouped(`mask { lettering "BANG" 0 0 40 40 }`, "{room} {hello}"))
    == "([room] HELLO)&BANG"
}

// The count that `flatten` prints for what it saved.
fn layers_after(episode: Episode) -> Int {
  parse.episode(write.episode(flatten(episode))).picture().layer_count()
}

test "panels inside panels, with lettering that crosses them all, don't gain layers" {
  panels = List.filled_by(20, at => "group mask \{ patch {at} 0 25 25 #000000 } \{ {hello}\n")
  episode = parse.episode("page 100 100 {panels.join("")}{"}".repeat(20)}")
  expect episode.picture().layer_count() == 60
  expect layers_after(episode) <= 60
}

// Burying

const wall = `patch "wall" 0 0 50 50 #808080`

test "a buried step is left out of any group that remains, however deep it is" {
  repainted = "{room} {hello} {wall}"
  expect steps(grouped("opacity 1/2", grouped("opacity 1/3", repainted)))
    == "(HELLO [wall])@1/3@1/2"
  expect steps("{paper} {grouped("multiply", repainted)}") == "[paper] (HELLO [wall])*"
  expect steps(panel("#000000fe", repainted)) == "(HELLO [wall])&[edge]"
  expect steps("{paper} mask \{ {repainted} }") == "[paper]&(HELLO [wall])"
}

test "a group's own draw buries nothing outside it" {
  expect steps("{room} {grouped("opacity 1/2", "{hello} {wall}")}") == "[room] (HELLO [wall])@1/2"
}

test "a plate stays whole if any of its patches shows" {
  expect steps("{room} patch \"cup\" 50 0 1 1 #0000ff {hello} {wall}") == "[room cup] HELLO [wall]"
}

test "a buried step that has lettering stays whole" {
  expect steps("{room} mask \{ {hello} } {paper}") == "[room]&HELLO [paper]"
  expect steps("{grouped("opacity 1/2", "{room} {hello}")} {paper}") == "([room] HELLO)@1/2 [paper]"
}

// Splitting

// Allows so few tiles that much of a small scene is too intricate for one plate.
fn tight(tiles: Size) -> Allowance { Allowance { in_all: tiles, per_patch: 0 } }

fn tight_steps(tiles: Size, layers: Str) -> Text {
  outline(flatten(parse.episode("page 100 100 {layers}"), tight(tiles)).layers)
}

const down = `patch "down" 10 0 1 100 #00000020 patch "down" 20 0 1 100 #00000020`
const across = `patch "across" 0 10 100 1 #00000020 patch "across" 0 20 100 1 #00000020`

test "a run that's too intricate is split between its tall layers and its wide ones" {
  expect tight_steps(25, "{paper} {down} {across}") == "[paper down across]"
  expect tight_steps(24, "{paper} {down} {across}") == "[paper down] [across]"
  expect tight_steps(9, "{paper} {grouped("opacity 1/2", "{across} {down}")}")
    == "[paper] ([across] [down])@1/2"
  expect tight_steps(9, "{paper} {grouped("multiply", "{down} {across}")}")
    == "[paper] ([down] [across])*"
}

test "shading that's split from the art below it still multiplies" {
  shading = across.replace("#00000020", "#808080 multiply")
  expect tight_steps(9, "{paper} {down} {shading}") == "[paper down] [across]*"
}

test "a crosshatch that's painted over is left out" {
  expect tight_steps(9, "{grouped("opacity 1/2", "{down} {across}")} {hello} {paper}")
    == "HELLO [paper]"
}

test "a panel stays closed if splitting its art would leave more layers than there were" {
  bang = `lettering "BANG" 30 30 20 20 `
  source = panel("#000000", "{paper} patch \"cup\" 5 5 5 5 #0000ff {bang.repeat(2)}")
  expect tight_steps(5, source) == "[paper cup] BANG&[edge] BANG&[edge]"
  expect tight_steps(4, source) == "([paper] [cup] BANG BANG)&[edge]"
}

// Dots in a row have a tile each, and `count` lines each way have 3 * count^2.
fn plate_count(dots: Int, lines: Int) -> Int {
  var text = "page 9000 9000"
  for at in 0..lines { text += " patch {2 * at + 1} 0 1 {2 * lines} #00000020" }
  for at in 0..lines { text += " patch 0 {2 * at + 1} {2 * lines} 1 #00000020" }
  for at in 0..dots { text += " patch {2 * at} 8000 1 1 #000000" }
  flatten(parse.episode(text)).layers.size
}

test "a plate may have 10,000 tiles, or 16 for each patch if that's more" {
  // These have 9,747 and 10,092 tiles.
  expect plate_count(dots: 0, lines: 57) == 1
  expect plate_count(dots: 0, lines: 58) == 2

  // These have 10,800 and one for each dot, which is 16 a patch at 592 dots.
  expect plate_count(dots: 592, lines: 60) == 1
  expect plate_count(dots: 591, lines: 60) == 2
}

test "it's a plate's tiles that count, and not the pieces that they're joined from" {
  frames = List.filled_by(20, at => "patch {at} {at} {50 - 2 * at} {50 - 2 * at} #0000{at.hex(2)}")
  expect tight_steps(100, frames.join(" ")) == "[]"
}

// Generated scenes

// A scene's steps, the text that they're written as, and what that reads back as.
data RoundTrip { steps: Episode, text: Text, read_back: Episode }

// Flattens the scene and writes it, and expects that to have the model's pixels and lettering.
fn expect_like_model(scene: model.Scene, allowance: Allowance = Allowance {}) -> RoundTrip {
  steps = flatten(parse.episode(scene.source()), allowance)
  text = write.episode(steps)
  read_back = parse.episode(text)
  model.expect_same_picture(scene, read_back)
  model.expect_same_lettering(scene, read_back)
  RoundTrip { steps, text, read_back }
}

test "the written steps have the model's pixels, and all of the lettering" (seed: u32) {
  for scene_seed in model.ten_seeds(seed) { _ = expect_like_model(model.scene(scene_seed)) }
}

test "the written steps of panels have the model's pixels and lettering" (seed: u64) {
  _ = expect_like_model(model.panel_scene(seed))
}

test "a repainted scene's written steps have the model's pixels and lettering" (seed: u32) {
  for scene_seed in model.ten_seeds(seed) {
    _ = expect_like_model(model.repainted_scene(scene_seed))
  }
}

test "flattening never leaves more layers than there were" (seed: u32) {
  for scene_seed in model.ten_seeds(seed) {
    for scene in [model.scene(scene_seed), model.panel_scene(scene_seed)] {
      episode = parse.episode(scene.source())
      expect layers_after(episode) <= episode.picture().layer_count()
    }
  }
}

fn expect_nothing_buried(art: Art, page: Area) {
  match art {
    :plate(_) | :lettering(_) => {}
    :group(layers) => for at, layer in layers {
      expect not model.is_buried(layers, at, page)
      expect_nothing_buried(layer.art, page)
    }
    :faded(inner, _) => expect_nothing_buried(inner, page)
    :masked(inner, mask) => for part in [inner, mask] { expect_nothing_buried(part, page) }
  }
}

test "no buried step without lettering is left, at any depth" (seed: u32) {
  for scene_seed in model.ten_seeds(seed) {
    flat = flatten(parse.episode(model.repainted_scene(scene_seed).source()))
    expect_nothing_buried(flat.picture(), flat.page)
  }
}

fn nesting(text: Str) -> Int {
  var depth = 0, deepest = 0
  for byte in text.bytes {
    if byte == '{' { depth += 1 }
    if byte == '}' { depth -= 1 }
    deepest = max(deepest, depth)
  }

  deepest
}

// Otherwise an episode at the parser's limit would flatten to one that can't be read.
test "the steps are nested no deeper than the episode, apart from a plate's own braces" (
  seed: u64,
) {
  source = model.scene(seed).source()
  expect nesting(write.episode(flatten(parse.episode(source)))) <= max(nesting(source), 1)
}

test "however art is split, it has the model's pixels and lettering, and gains no layers" (
  seed: u64,
  tiles: u8,
) {
  for scene in [model.scene(seed), model.panel_scene(seed), model.repainted_scene(seed)] {
    episode = parse.episode(scene.source())
    RoundTrip { steps, text, read_back } = expect_like_model(scene, tight(tiles % 8))
    expect matching.episodes_match(read_back, steps)
    expect layer_count(steps.layers) == layer_count(read_back.layers) <= layer_count(episode.layers)
    expect nesting(text) <= max(nesting(scene.source()), 1)
    expect_nothing_buried(steps.picture(), steps.page)
  }
}
