import random

// Checks the sizes, widths and depths under a node, and returns its height.
fn checked_height(node: Node, chunks: Chunks<Int>, is_root: Bool = true) -> Int {
  match node.content {
    :chunk(id) => {
      items = chunks.lists[id]
      expect node.size == items.size
      expect (if is_root { 0 } else { 32 }) <= items.size < 128
      1
    }
    :branch(children) => {
      expect node.size == children.sum(child => child.size)
      expect (if is_root { 2 } else { 4 }) <= children.size < 16
      heights = children.map(child => checked_height(child, chunks, is_root: false))
      expect heights.min() == heights.max()
      heights[0] + 1
    }
  }
}

fn expect_holds(tree: Tree<Int>, plain: [Int]) {
  _ = checked_height(tree.root, tree.chunks)
  expect tree.into_list() == plain
}

test "a new tree is balanced, and finds every item" {
  plain = List.filled_by(each(0, 1, 63, 64, 127, 128, 129, 1023, 1024, 8191, 8192), index => index)
  var cost = Cost {}
  tree = Tree.of(plain)
  expect_holds(tree, plain)
  for item in plain { expect tree.at(tree.find(item, edit cost)) == item }
}

type Spot = front | back | anywhere

fn Spot.index(self, choices: Int, edit rng: random.Rng) -> Int {
  match self {
    :front => 0
    :back => choices - 1
    :anywhere => rng.below(choices)
  }
}

test "it stays balanced and in order as it grows to four levels and empties again" {
  inserts = each(Spot.all)
  removals = each(Spot.all)
  var rng = random.new(1), cost = Cost {}, plain = List<Int>()
  var tree = Tree<Int>.of([])
  for item in 0..20_000 {
    index = inserts.index(plain.size + 1, edit rng)
    tree.insert(index, item, edit cost)
    plain.insert(index, item)
    if plain.size % 1000 == 0 { expect_holds(tree, plain) }
  }

  expect checked_height(tree.root, tree.chunks) == 4

  while not plain.is_empty() {
    changed = rng.below(plain.size)
    slot = tree.find(changed, edit cost)
    expect replace(edit tree.at(slot), -plain.size) == plain[changed]
    plain[changed] = -plain.size

    index = removals.index(plain.size, edit rng)
    expect tree.remove(index, edit cost) == plain.remove(index)
    if plain.size % 1000 == 0 { expect_holds(tree, plain) }
  }

  expect checked_height(tree.root, tree.chunks) == 1
  expect tree.chunks.vacant.size == tree.chunks.lists.size - 1
}

test "the items that a split or a join moves are counted" {
  var cost = Cost {}
  var tree = Tree.of(List.filled(127, 0))
  tree.insert(127, 0, edit cost)
  expect cost == Cost { moves: 64 }

  // The second chunk shrinks from its end until it joins the first. Each search reads both.
  cost = Cost {}
  for _ in 0..33 { _ = tree.remove(tree.size() - 1, edit cost) }
  expect cost == Cost { moves: 31, lookups: 33 * 2 }
}
