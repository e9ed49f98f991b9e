import random
import ./moves { no_moves }
import ./pool { nodes_in_use }

// Checks the starts and widths under a node, and returns how many items it has.
fn checked_size(tree: Tree<Int>, id: NodeId, height: Size) -> Int {
  is_root = height == tree.height
  var size = 0
  if height == 0 {
    twig = tree.twigs.at(id)
    expect (if is_root { 1 } else { 4 }) <= twig.count < 16
    for at, items in twig.children[..twig.count] {
      expect (if twig.count == 1 { 0 } else { 32 }) <= items.size < 128
      expect twig.start_of(at) == size
      size += items.size
    }
  } else {
    branch = tree.branches.at(id)
    expect (if is_root { 2 } else { 4 }) <= branch.count < 16
    for at, child in branch.children[..branch.count] {
      expect branch.start_of(at) == size
      size += checked_size(tree, child, height - 1)
    }
  }

  size
}

fn expect_holds(take tree: Tree<Int>, plain: [Int]) {
  var moved = no_moves()
  tree.lift_finger()
  expect checked_size(tree, tree.root, tree.height) == tree.size
  expect tree.into_list(edit moved) == plain
}

test "a new tree is balanced, and finds every item" {
  var moved = no_moves()
  plain = List.filled_by(each(0, 1, 63, 64, 127, 128, 129, 1023, 1024, 8191, 8192), index => index)
  var tree = Tree<Int>.of(plain, edit moved)
  expect_holds(tree, plain)
  for item in plain {
    expect tree.find(item) == new_tree.search_lookups(plain.size, item)
    expect tree.at(item) == item
  }
}

type Spot = front | back | anywhere

fn Spot.index(self, choices: Int, edit rng: random.Rng) -> Int {
  match self {
    :front => 0
    :back => choices - 1
    :anywhere => rng.below(choices)
  }
}

test "it stays balanced and in order as it grows to four levels and empties again" {
  var moved = no_moves()
  inserts = each(Spot.all)
  removals = each(Spot.all)
  var rng = random.new(1), plain = List<Int>()
  var tree = Tree<Int>.of([], edit moved)
  for item in 0..20_000 {
    index = inserts.index(plain.size + 1, edit rng)
    _ = tree.insert(index, item)
    plain.insert(index, item)
    if plain.size % 1000 == 0 { expect_holds(tree, plain) }
  }

  // The other two levels are the twigs and the chunks.
  expect tree.height == 2

  while not plain.is_empty() {
    changed = rng.below(plain.size)
    _ = tree.find(changed)
    expect replace(edit tree.at(changed), -plain.size) == plain[changed]
    plain[changed] = -plain.size

    index = removals.index(plain.size, edit rng)
    expect tree.remove(index).0 == plain.remove(index)
    if plain.size % 1000 == 0 { expect_holds(tree, plain) }
  }

  expect tree.height == 0 and tree.twigs.at(tree.root).count == 1
  expect nodes_in_use(tree.twigs) == 1 and nodes_in_use(tree.branches) == 0
}

test "the items that a split or a join moves are counted" {
  var moved = no_moves()
  var tree = Tree<Int>.of(List.filled(127, 0), edit moved)
  expect tree.insert(127, 0) == Cost { moves: 64 }

  // The second chunk shrinks from its end until it joins the first. Each search reads both.
  for _ in 0..32 { expect tree.remove(tree.size - 1).1 == Cost { lookups: 2 } }
  expect tree.remove(tree.size - 1).1 == Cost { moves: 31, lookups: 2 }
}

fn numbers(size: Size) -> Tree<Int> {
  var moved = no_moves()
  Tree.of(List.filled_by(size, index => index), edit moved)
}

test "it stays balanced and in order, whatever blocks are edited" {
  longest = each(3, 40, 200, 3000, 30_000)
  var tree = numbers(each(0, 100, 9000)), rng = random.new(longest)
  var plain = List.filled_by(tree.size, index => index)
  for round in 0..60 {
    var cost = Cost {}
    block = List.filled_by(1 + rng.below(longest), at => -round * longest - at)
    index = Spot.all[rng.below(3)].index(plain.size + 1, edit rng)
    tree.insert_all(index, block, edit cost)
    plain.replace_range(index, index, block)
    expect 0 <= cost.moves - block.size <= 1000

    // A single edit leaves the finger somewhere, with an item held.
    spot = rng.below(plain.size)
    _ = tree.insert(spot, round)
    plain.insert(spot, round)

    count = 1 + rng.below(min(longest, plain.size))
    start = Spot.all[rng.below(3)].index(plain.size - count + 1, edit rng)
    var swapped = List.filled_by(count, at => at * round)
    tree.overwrite(start, edit swapped, edit cost)
    expect swapped == plain[start..start + count]
    plain.replace_range(start, start + count, List.filled_by(count, at => at * round))

    cost = Cost {}
    first = Spot.all[rng.below(3)].index(plain.size - count + 1, edit rng)
    expect tree.remove_range(first, first + count, edit cost) == plain[first..first + count]
    plain.remove_range(first, first + count)
    expect 0 <= cost.moves - count <= 1000
    if round % 10 == 9 { expect_holds(tree, plain) }
  }
}

test "any range can be cut and pasted back, at a seam or beside one" {
  plain = List.filled_by(1100, index => index)
  start = each(0, 1, 31, 32, 63, 64, 65, 512, 1023, 1024)
  end = each(start + 1, start + 64, start + 76, 1025, 1069, 1099, 1100)
  var tree = numbers(1100), cost = Cost {}
  removed = tree.remove_range(start, end, edit cost)
  expect removed == plain[start..end]
  expect_holds(tree, plain[..start] + plain[end..])

  tree.insert_all(start, removed, edit cost)
  expect_holds(tree, plain)
}

test "the nodes that cuts free are used again" {
  var tree = numbers(5000), rng = random.new(1), cost = Cost {}
  for _ in 0..300 {
    block = tree.remove_range(1000, 5000, edit cost)
    tree.insert_all(rng.below(1000), block, edit cost)
  }

  // No more than 40 twigs can be in use at once, and they take numbers in order.
  for index in 0..5000 by 32 { expect tree.search(index).twig.number < 40 }
}
