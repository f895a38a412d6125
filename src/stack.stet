// A growing stack of layers that can be searched by place, so that a new layer needn't be compared
// with each of those below it.
part proofs/stack

import ./area { Area, Point }
import ./art { Layer, Probe, is_clear_in }
import ./measure { around_all, bounds }
import ./shade { Shade }

// The first `indexed` layers are in the blocks, and each block is at most half the size of the one
// before. Most stacks are seldom searched far, so the rest are only indexed once that would have
// paid: `scanned` counts how many have been tried one by one.
pub type Stack {
  pub readonly layers: List<Layer> = [],
  blocks: List<Block> = [],
  indexed: Size = 0,
  scanned: Int = 0,
}
  claim @indexed <= @layers.size and every block in @blocks { block.start <= @indexed }
  claim @indexed <= @layers.size and every at in 0..@indexed { is_listed(@layers[at], at, @blocks) }

// This has the layers from `start` up to the next block's, apart from any that are empty.
type Block { start: Size, trees: List<Tree> }

// The area holds all that's in the tree.
type Tree { area: Area, content: Content }
type Content = layer(at: Size) | trees(List<Tree>)

// Indexing a layer takes about as long as trying this many.
const indexing_cost = 32

// A tree has at most this many directly under it.
const branches = 8

pub fn Stack.new(take layers: List<Layer> = []) -> Stack {
  claim result.layers == old layers

  Stack { layers }
}

pub fn Stack.push(edit self, take layer: Layer) {
  claim @layers == old @layers + [old layer]

  @layers.push(layer)
}

pub fn Stack.into_layers(take self) -> List<Layer> {
  claim result == (old self).layers

  take @layers
}

// Returns the position of the highest layer in `start..end` that passes the test. Layers that lie
// outside the area may be skipped.
pub fn Stack.find_last(
  edit self,
  start: Int,
  end: Int,
  area: Area,
  test: fn(Layer) -> Bool,
) -> Int? {
  require 0 <= start <= end <= @layers.size
  claim @layers == old @layers
  claim if result is some(at) {
    start <= at < end and test(@layers[at])
  } else {
    every at in start..end { not test(@layers[at]) or is_clear_in(@layers[at].art, area) }
  }

  unindexed = @layers.size - @indexed
  if unindexed > branches and @scanned > indexing_cost * unindexed { @index() }

  // The highest is often the one, so it's tried directly even if it's indexed.
  low = max(start, min(@indexed, end - 1))
  for at in reverse low..end {
    @scanned += 1
    if test(@layers[at]) { return at }
  }

  if low == start { return none }
  for done, block in reverse @blocks {
    invariant every searched in @blocks[done..] {
      every at in start..low {
        if searched.lists(@layers[at], at) {
          not test(@layers[at]) or is_clear_in(@layers[at].art, area)
        }
      }
    }

    near = block.near(area)
    if near.last_where(at => start <= at < low and test(@layers[at])) is some(at) { return at }
  }

  none
}

// Returns the positions of the layers that may show in the area, in order.
fn Block.near(self, area: Area) -> List<Size> {
  claim every at: Size {
    every layer: Layer {
      if @lists(layer, at) { result.has(at) or is_clear_in(layer.art, area) }
    }
  }

  var near = List<Size>()
  add_near(@trees, area, edit near)
  near.sort()
  near
}

fn Stack.index(edit self) {
  claim @layers == old @layers

  var start = @indexed
  for block in reverse @blocks {
    if start - block.start >= 2 * (@layers.size - start) { break }
    start = block.start
  }

  @blocks.retain(block => block.start < start)
  @blocks.push(block_of(@layers, start))
  @indexed = @layers.size
  @scanned = 0
}

fn block_of(layers: [Layer], start: Size) -> Block {
  claim result.start == start
  claim every at in start..layers.size { result.lists(layers[at], at) }

  var leaves = List<Tree>()
  for at in start..layers.size {
    if bounds(layers[at].art) is some(area) { leaves.push(Tree { area, content: :layer(at) }) }
  }

  Block { start, trees: gathered(leaves) }
}

// Puts trees that are close together under new ones, until only a few are left.
fn gathered(take trees: List<Tree>) -> List<Tree> {
  claim every at: Int {
    every point: Point {
      if leads_to(old trees, at, point) { leads_to(result, at, point) }
    }
  }

  if trees.size <= branches { return trees }
  if spread(trees.map(tree => tree.area.left)) > spread(trees.map(tree => tree.area.top)) {
    trees.sort_by_int(tree => tree.area.left)
  } else {
    trees.sort_by_int(tree => tree.area.top)
  }

  var parents = List<Tree>()
  while not trees.is_empty() {
    invariant every at: Int {
      every point: Point {
        if leads_to(old trees, at, point) {
          leads_to(trees, at, point) or leads_to(parents, at, point)
        }
      }
    }

    share = max(branches, trees.size.ceil_div(branches - parents.size))
    parents.push(parent_of(trees.split_off(max(trees.size - share, 0))))
  }

  parents
}

fn parent_of(take trees: List<Tree>) -> Tree {
  claim every at: Int {
    every point: Point {
      if leads_to(old trees, at, point) { result.leads_to(at, point) }
    }
  }

  area = around_all(trees, tree => tree.area) else panic("a parent has children")
  Tree { area, content: :trees(gathered(trees)) }
}

fn spread(edges: [Int]) -> i128 {
  if edges.min() is some(low) and edges.max() is some(high) { i128(high) - low } else { 0 }
}

fn add_near(trees: [Tree], area: Area, edit near: List<Size>) {
  claim every at in old near { near.has(at) }
  claim every at: Size {
    every point: Point {
      if area.has(point) and leads_to(trees, at, point) { near.has(at) }
    }
  }

  for tree in trees {
    if not tree.area.overlaps(area) { continue }
    match tree.content {
      :layer(at) => near.push(at)
      :trees(inner) => add_near(inner, area, edit near)
    }
  }
}
