// How a tree's nodes fit together, whatever the items in its chunks. This is only for proofs.

import ./new_tree { branch_width, chunk_width }
import ./nodes { NodeId }
import ./pool { Child, Pool, cut_at, is_level }
import ./spans { Span, are_apart, sum_of_widths, widest_child }
import ./starts { lanes, max_narrow_height, nowhere_at }

// `size` is the number of items that the nodes know of.
pub spec data Outline {
  root: Int,
  height: Int,
  size: Int,
  twigs: List<Span>,
  branches: Pool<NodeId>,
}

pub spec fn Outline.twig(self, number: Int) -> Span { @twigs.get(number) else Span {} }

pub spec fn Outline.span(self, number: Int, height: Int) -> Span {
  if height == 0 { @twig(number) } else { @branches.span(number) }
}

pub spec fn Outline.has(self, number: Int, height: Int) -> Bool {
  @span(number, height).is_used() and @span(number, height).height == height
}

pub spec fn Outline.has_node_at(self, number: Int, height: Int, start: Int, end: Int) -> Bool {
  span = @span(number, height)
  @has(number, height) and span.start() == start and span.end() == end
}

// A search for an index has come to this node, and to an offset within it.
pub spec fn Outline.is_on_path(self, number: Int, height: Int, index: Int, offset: Int) -> Bool {
  span = @span(number, height)
  @has(number, height) and span.covers(index) and offset == index - span.start()
}

// The levels above this node are as they were, and it has the same positions.
pub spec fn Outline.is_same_above(self, was: Outline, number: Int, height: Int) -> Bool {
  @has_node_at(number, height, was.span(number, height).start(), was.span(number, height).end())
    and every above in 0..was.branches.spans.size {
      span = was.branches.span(above)
      if span.is_used() and span.height > height {
        @branches.span(above) == span and every at in 0..span.count() {
          @branches.child(above, at) == was.branches.child(above, at)
        }
      }
    }
}

pub spec fn Outline.has_root(self) -> Bool {
  @has_node_at(@root, @height, 0, @size + 1) and @height < 32
}

pub spec fn is_lone(twigs: [Span], root: Int, height: Int) -> Bool {
  opaque

  height == 0 and twigs.get(root) is some(span) and span.count() == 1
}

pub spec fn Outline.encloses(self, span: Span) -> Bool {
  span.height <= @height and 0 <= span.start() and span.end() <= @size + 1
}

// Each of a branch's children is a node on the level below, with the positions that it has there.
pub spec fn Outline.links_down(self, number: Int) -> Bool {
  span = @branches.span(number)
  every at in 0..span.count() {
    child = @branches.child(number, at).number
    @has_node_at(child, span.height - 1, span.cuts[at], span.cuts[at + 1])
  }
}

pub spec fn Outline.is_linked(self) -> Bool {
  opaque

  are_apart(@twigs)
    and (every number in 0..@twigs.size {
      span = @twig(number)
      span.is_sound() and (not span.is_used() or (span.height == 0 and @encloses(span)))
    })
    and every number in 0..@branches.spans.size {
      span = @branches.span(number)
      not span.is_used() or (span.height > 0 and @encloses(span) and @links_down(number))
    }
}

pub spec fn Outline.has_good_count(self, span: Span) -> Bool {
  fewest = if span.height < @height { branch_width / 2 } else { 1 }
  not span.is_used() or fewest <= span.count() < lanes
}

// Each node has from 4 to 15 children, though the root may have fewer. That leaves out one node,
// which is being mended.
pub spec fn Outline.is_balanced_except(self, loose: Int, height: Int) -> Bool {
  opaque

  (every number in 0..@twigs.size {
    (number == loose and height == 0) or @has_good_count(@twig(number))
  })
    and every number in 0..@branches.spans.size {
      span = @branches.span(number)
      (number == loose and height == span.height) or @has_good_count(span)
    }
}

pub spec fn Outline.is_balanced(self) -> Bool {
  @is_balanced_except(-1, -1) and (@height == 0 or @branches.span(@root).count() >= 2)
}

// A chunk has from 32 to 127 items, though it may have fewer if it has them all.
pub spec fn is_good_width(width: Int, size: Int) -> Bool {
  width < 2 * chunk_width and (width >= chunk_width / 2 or width == size)
}

// How many of a chunk's positions have items.
pub spec fn chunk_size(twig: Span, at: Int, size: Int) -> Int {
  require 0 <= at < twig.count()

  min(twig.cuts[at + 1], size) - twig.cuts[at]
}

// The chunk that starts at `loose` is being edited, and may be one item too wide, or too narrow.
pub spec fn has_good_chunks(twig: Span, size: Int, loose: Int) -> Bool {
  every at in 0..twig.count() {
    width = chunk_size(twig, at, size)
    twig.cuts[at + 1] != size
      and if twig.cuts[at] == loose { width <= 2 * chunk_width } else { is_good_width(width, size) }
  }
}

pub spec fn all_have_good_chunks(twigs: [Span], size: Int, loose: Int) -> Bool {
  opaque

  every number in 0..twigs.size { has_good_chunks(twigs[number], size, loose) }
}

pub spec fn Outline.has_good_chunks_except(self, loose: Int) -> Bool {
  all_have_good_chunks(@twigs, @size, loose)
}

// No chunk has positions on both sides of this one's start.
pub spec fn is_cut_at(twigs: [Span], position: Int) -> Bool {
  opaque

  every number in 0..twigs.size {
    span = twigs[number]
    every at in 0..span.count() { not (span.cuts[at] < position < span.cuts[at + 1]) }
  }
}

// The chunks may be in other twigs, but none has been joined to another.
pub spec fn keeps_cuts(twigs: [Span], was: [Span]) -> Bool {
  every position: Int { is_cut_at(twigs, position) or not is_cut_at(was, position) }
}

// Each node has as many children as it had.
pub spec fn Outline.has_counts_of(self, was: Outline) -> Bool {
  opaque

  @root == was.root
    and @height == was.height
    and @twigs.size == was.twigs.size
    and @branches.spans.size == was.branches.spans.size
    and (every number in 0..@twigs.size { has_shape_of(@twig(number), was.twig(number)) })
    and every number in 0..@branches.spans.size {
      has_shape_of(@branches.span(number), was.branches.span(number))
    }
}

spec fn has_shape_of(span: Span, was: Span) -> Bool {
  span.height == was.height and span.cuts.size == was.cuts.size
}

// A new tree is finished up to its top level, whose nodes are these.
pub spec fn Outline.is_built_up_to(self, level: [Child<NodeId>]) -> Bool {
  @is_linked()
    and @branches.has_no_vacancies()
    and is_level(level, @height + 1, @size + 1)
    and (every number in 0..@branches.spans.size { @branches.span(number).height <= @height })
    and (every at, node in level {
      @has_node_at(node.value.number, @height, node.start, cut_at(level, at + 1, @size + 1))
    })
    and if level.size == 1 {
      Outline { ..self, root: level[0].value.number }.is_balanced()
    } else {
      Outline { ..self, height: @height + 1 }.is_balanced_except(-1, -1)
    }
}

pub proof fn level_is_built(
  tree: Outline,
  level: [Child<NodeId>],
  was: Outline,
  below: [Child<NodeId>],
) {
  spec added = was.branches.spans.size

  require was.height >= 0 and was.is_built_up_to(below) and below.size > 1
  require tree.height == was.height + 1 and tree.size == was.size and tree.twigs == was.twigs
  require tree.branches.has_added_level(was.branches, level, below, tree.height, tree.size + 1)

  claim tree.is_built_up_to(level)

  prove every number in added..tree.branches.spans.size {
    span = tree.branches.span(number)
    span.height == tree.height
      and tree.encloses(span)
      and tree.links_down(number)
      and (if level.size == 1 { 2 } else { branch_width }) <= span.count() < lanes
  } by {
    prove level[number - added].value.number == number
    prove tree.branches.has_group(number, below, number - added, tree.size + 1)
  }

  prove every number in 0..added { tree.links_down(number) } by { prove was.links_down(number) }
  prove tree.is_linked()
}

// Every other chunk ends before this one, or starts after it.
pub proof fn chunks_are_apart(tree: Outline, twig: Int, chunk: Int) {
  require tree.is_linked() and 0 <= chunk < tree.twig(twig).count()
  claim 0 <= tree.twig(twig).cuts[chunk] < tree.twig(twig).cuts[chunk + 1] <= tree.size + 1
  claim every number in 0..tree.twigs.size {
    (span, cuts) = (tree.twig(number), tree.twig(twig).cuts)
    every at in 0..span.count() {
      0 <= span.cuts[at] < span.cuts[at + 1] <= tree.size + 1
        and ((number == twig and at == chunk)
          or span.cuts[at + 1] <= cuts[chunk]
          or cuts[chunk + 1] <= span.cuts[at])
    }
  }
}

pub proof fn chunk_is_between_cuts(tree: Outline, twig: Int, chunk: Int) {
  require tree.is_linked() and 0 <= chunk < tree.twig(twig).count()
  claim is_cut_at(tree.twigs, tree.twig(twig).cuts[chunk])
  claim is_cut_at(tree.twigs, tree.twig(twig).cuts[chunk + 1])
}

pub proof fn counts_keep_balance(tree: Outline, was: Outline, twig: Int) {
  require tree.has_counts_of(was) and was.is_balanced_except(twig, 0)
  claim tree.is_balanced_except(twig, 0)
  claim tree.branches.span(tree.root).count() == was.branches.span(was.root).count()
}

pub proof fn is_mended(tree: Outline, loose: Int, height: Int) {
  require tree.is_balanced_except(loose, height) and tree.has_good_count(tree.span(loose, height))
  require tree.is_linked()
  claim every other: Int {
    every other_height: Int { tree.is_balanced_except(other, other_height) }
  }
}

pub proof fn nodes_are_apart(tree: Outline, one: Int, other: Int, height: Int) {
  require tree.is_linked() and one != other
  claim tree.span(one, height).is_apart_from(tree.span(other, height))
}

pub proof fn has_one_parent(tree: Outline, parent: Int, child: Int) {
  require tree.is_linked() and 0 <= child < tree.branches.span(parent).count()
  claim tree.links_down(parent) and tree.encloses(tree.branches.span(parent))
  claim every number in 0..tree.branches.spans.size {
    span = tree.branches.span(number)
    every at in 0..span.count() {
      (number == parent and at == child)
        or span.height != tree.branches.span(parent).height
        or tree.branches.child(number, at) != tree.branches.child(parent, child)
    }
  } by {
    // Two parents of one height cover different items, and so do their children.
    if number != parent {
      nodes_are_apart(tree, number, parent, tree.branches.span(parent).height)
    }
  }
}

pub proof fn child_is_linked(tree: Outline, parent: Int, at: Int) {
  spec span = tree.branches.span(parent)

  require tree.is_linked() and 0 <= at < span.count()

  claim tree.has_node_at(
    tree.branches.child(parent, at).number,
    span.height - 1,
    span.cuts[at],
    span.cuts[at + 1],
  )
}

// If a chunk keeps a position, then so does each node above it.
pub proof fn node_survives(tree: Outline, number: Int, height: Int, index: Int, change: Int) {
  require tree.is_linked() and tree.has(number, height) and height >= 0
  require every twig in 0..tree.twigs.size { tree.twig(twig).survives(index, change) }
  decreases height
  claim tree.span(number, height).survives(index, change)

  span = tree.span(number, height)
  if height > 0 and span.covers(index) {
    at = span.child_at(index)
    child = tree.branches.child(number, at).number
    node_survives(tree, child, height - 1, index, change)
  }
}

// This is why a low node's starts fit in 32 bits.
pub proof fn node_is_narrow(
  tree: Outline,
  number: Int,
  height: Int,
  loose: Int,
  loose_height: Int,
  loose_chunk: Int,
) {
  require tree.is_linked() and tree.has(number, height) and 0 <= height <= max_narrow_height
  require tree.is_balanced_except(loose, loose_height) and not (0 <= loose_height < height)
  require tree.has_good_chunks_except(loose_chunk)
  decreases height
  claim tree.span(number, height).width()
    <= tree.span(number, height).count() * widest_child(height)

  span = tree.span(number, height)
  if height > 0 {
    prove every at in 0..span.count() {
      span.cuts[at + 1] - span.cuts[at] <= widest_child(height)
    } by {
      child = tree.branches.child(number, at).number
      node_is_narrow(tree, child, height - 1, loose, loose_height, loose_chunk)
    }
  }

  sum_of_widths(span, span.count())
}

// This is why a tree has under 32 levels.
pub proof fn node_is_wide(tree: Outline, number: Int, height: Int, loose: Int) {
  require tree.is_linked() and tree.has(number, height) and 0 <= height <= tree.height < 32
  require tree.is_balanced_except(loose, tree.height)
  require tree.span(number, height).count() >= 4
  decreases height
  claim tree.span(number, height).width() >= 1 << (2 * height)

  span = tree.span(number, height)
  if height > 0 {
    prove every at in 0..4 { span.cuts[at + 1] - span.cuts[at] >= 1 << (2 * height - 2) } by {
      child = tree.branches.child(number, at).number
      node_is_wide(tree, child, height - 1, loose)
    }
  }
}

// A sparse node and its neighbor have enough children for one node, and their starts fit in one.
pub proof fn can_join(tree: Outline, parent: Int, at: Int, height: Int, sparse: Int) {
  spec left = tree.branches.child(parent, at - 1).number
  spec right = tree.branches.child(parent, at).number
  spec first = tree.span(left, height)
  spec second = tree.span(right, height)

  require tree.is_linked() and tree.has_good_chunks_except(-1) and tree.size <= 1 << 56
  require height >= 0
    and tree.has(parent, height + 1)
    and 0 < at < tree.branches.span(parent).count()
  require (sparse == left or sparse == right) and tree.is_balanced_except(sparse, height)
  require tree.span(sparse, height).count() < branch_width / 2

  claim left != right
    and branch_width / 2 <= first.count() + second.count() < lanes + branch_width / 2
  claim first.width() + second.width() < nowhere_at(height)

  child_is_linked(tree, parent, at - 1)
  child_is_linked(tree, parent, at)
  if height <= max_narrow_height {
    node_is_narrow(tree, left, height, sparse, height, -1)
    node_is_narrow(tree, right, height, sparse, height, -1)
  }
}
