// Why a tree still fits together after two neighbors have shared their children in another way.
// That covers a split, where the right one is new, and a join, where it may be left unused. The
// last lemmas are for a change in a twig's chunks, and in the root.

import ./outline { Outline, has_one_parent, node_is_wide }
import ./spans { are_apart }

// The left neighbor is the parent's child at `at`, and `height` is the neighbors'. `regrouped` is
// the tree before the parent has been told.
pub spec data Regrouping {
  was: Outline,
  regrouped: Outline,
  parent: Int,
  at: Int,
  left: Int,
  right: Int,
  height: Int,
}

spec fn Regrouping.had_right(self) -> Bool { @was.span(@right, @height).is_used() }

spec fn Regrouping.has_right(self) -> Bool { @regrouped.span(@right, @height).is_used() }

spec fn Regrouping.is_in_pair(self, number: Int, height: Int) -> Bool {
  height == @height and (number == @left or number == @right)
}

pub spec fn Regrouping.is_sound(self) -> Bool {
  opaque

  (span, last) = (@was.branches.span(@parent), @at + Int(@had_right()))
  cut = @regrouped.span(@left, @height).end()
  @was.has_root()
    and @was.is_linked()
    and @height >= 0
    and @left != @right
    and @was.has(@parent, @height + 1)
    and 0 <= @at <= last < span.count()
    and @was.branches.child(@parent, @at).number == @left
    and (not @had_right() or @was.branches.child(@parent, last).number == @right)
    and @regrouped.has_node_at(@left, @height, span.cuts[@at], cut)
    and (if @has_right() {
      @regrouped.has_node_at(@right, @height, cut, span.cuts[last + 1])
    } else {
      cut == span.cuts[last + 1]
    })
    and @changes_only_the_pair()
}

pub spec fn Regrouping.changes_only_the_pair(self) -> Bool {
  opaque

  if @height > 0 {
    @regrouped.twigs == @was.twigs
      and @regrouped.branches.is_regrouped(@was.branches, @left, @right)
  } else {
    identical(@regrouped.branches, @was.branches)
      and are_apart(@regrouped.twigs)
      and @regrouped.twigs.size >= @was.twigs.size
      and every number in 0..@regrouped.twigs.size {
        span = @regrouped.twig(number)
        span.is_sound() and (@is_in_pair(number, 0) or span == @was.twig(number))
      }
  }
}

// The parent has been told.
pub spec fn Regrouping.leads_to(self, tree: Outline) -> Bool {
  (span, old_span) = (tree.branches.span(@parent), @regrouped.branches.span(@parent))
  (had, has) = (Int(@had_right()), Int(@has_right()))
  tree.root == @was.root
    and tree.height == @was.height
    and tree.twigs == @regrouped.twigs
    and tree.branches.differs_only_at(@regrouped.branches, @parent, @parent)
    and span.height == old_span.height
    and span.count() == old_span.count() + has - had
    and 0 <= @at < old_span.count() - had
    and (every at in 0..=span.count() {
      span.cuts[at]
        == if at <= @at {
          old_span.cuts[at]
        } else if at == @at + has {
          @regrouped.span(@left, @height).end()
        } else {
          old_span.cuts[at + had - has]
        }
    })
    and every at in 0..span.count() {
      tree.branches.child(@parent, at).number
        == if at <= @at {
          @regrouped.branches.child(@parent, at).number
        } else if at == @at + has {
          @right
        } else {
          @regrouped.branches.child(@parent, at + had - has).number
        }
    }
}

// What a pool says of a pair that it has regrouped is enough.
pub proof fn pair_is_sound(change: Regrouping) {
  spec was = change.was
  spec span = was.branches.span(change.parent)
  spec last = change.at + Int(change.had_right())
  spec left = change.regrouped.span(change.left, change.height)
  spec right = change.regrouped.span(change.right, change.height)

  require was.has_root() and was.is_linked() and change.height >= 0 and change.left != change.right
  require was.has(change.parent, change.height + 1) and 0 <= change.at <= last < span.count()
  require was.branches.child(change.parent, change.at).number == change.left
  require not change.had_right() or was.branches.child(change.parent, last).number == change.right
  require change.changes_only_the_pair() and left.is_used() and left.height == change.height
  require left.start() == was.span(change.left, change.height).start()
  require not right.is_used() or (right.height == change.height and right.start() == left.end())
  require (if right.is_used() { right } else { left }).end()
    == was.span(if change.had_right() { change.right } else { change.left }, change.height).end()

  claim change.is_sound() and change.regrouped.branches.span(change.parent) == span
  claim left.start() == span.cuts[change.at]
  claim not right.is_used() or span.cuts[change.at] < left.end() < span.cuts[last + 1]

  has_one_parent(was, change.parent, change.at)
  prove left.is_sound() and right.is_sound()
}

proof fn pair_was_linked(change: Regrouping) {
  spec was = change.was

  require change.is_sound()

  claim was.links_down(change.parent) and was.encloses(was.branches.span(change.parent))
  claim was.has(change.left, change.height)
  claim not change.had_right() or was.has(change.right, change.height)
}

// A node that's neither the parent nor in the pair is just as it was.
proof fn other_is_kept(change: Regrouping, tree: Outline, number: Int, height: Int) {
  spec span = change.was.span(number, height)

  require change.is_sound() and change.leads_to(tree)
  require height >= 0 and change.was.has(number, height) and not change.is_in_pair(number, height)

  claim tree.has_node_at(number, height, span.start(), span.end())
  claim change.regrouped.span(number, height) == span
  claim height == 0 or every at in 0..span.count() {
    change.regrouped.branches.child(number, at) == change.was.branches.child(number, at)
  }

  pair_was_linked(change)
  prove change.regrouped.span(number, height) == span by { unfold change.changes_only_the_pair() }
}

// A link that didn't lead to the pair still holds.
proof fn link_is_kept(change: Regrouping, tree: Outline, number: Int, at: Int) {
  spec span = change.was.branches.span(number)

  require change.is_sound() and change.leads_to(tree) and 0 <= at < span.count()
  require number != change.parent or at < change.at or at > change.at + Int(change.had_right())

  claim tree.has_node_at(
    change.was.branches.child(number, at).number,
    span.height - 1,
    span.cuts[at],
    span.cuts[at + 1],
  )

  child = change.was.branches.child(number, at).number
  has_one_parent(change.was, number, at)
  other_is_kept(change, tree, child, span.height - 1)
}

proof fn parent_is_linked(change: Regrouping, tree: Outline, at: Int) {
  spec span = tree.branches.span(change.parent)

  require change.is_sound() and change.leads_to(tree) and 0 <= at < span.count()

  claim tree.has_node_at(
    tree.branches.child(change.parent, at).number,
    change.height,
    span.cuts[at],
    span.cuts[at + 1],
  )

  other_is_kept(change, tree, change.parent, change.height + 1)
  if at < change.at {
    link_is_kept(change, tree, change.parent, at)
  } else if at > change.at + Int(change.has_right()) {
    // A child after the pair is as it was, though it may have moved along by one.
    link_is_kept(
      change,
      tree,
      change.parent,
      at + Int(change.had_right()) - Int(change.has_right()),
    )
  } else {
    // The pair has its new spans.
    prove tree.span(change.left, change.height) == change.regrouped.span(change.left, change.height)
    prove not change.has_right()
      or tree.span(change.right, change.height)
        == change.regrouped.span(change.right, change.height)
  }
}

proof fn branch_is_linked(change: Regrouping, tree: Outline, number: Int, at: Int) {
  spec span = tree.branches.span(number)

  require change.is_sound() and change.leads_to(tree) and 0 <= at < span.count()

  claim tree.has_node_at(
    tree.branches.child(number, at).number,
    span.height - 1,
    span.cuts[at],
    span.cuts[at + 1],
  )

  other_is_kept(change, tree, change.parent, change.height + 1)
  if number == change.parent {
    parent_is_linked(change, tree, at)
  } else if change.height == 0 {
    link_is_kept(change, tree, number, at)
  } else {
    origin =
      change.regrouped.branches.origin(change.was.branches, change.left, change.right, number, at)
    link_is_kept(change, tree, origin.0, origin.1)
  }
}

pub proof fn regrouping_keeps_links(change: Regrouping, tree: Outline) {
  require change.is_sound() and change.leads_to(tree)
  claim tree.has_node_at(tree.root, tree.height, 0, change.was.size + 1)
  claim tree.size != change.was.size or tree.is_linked()
  claim tree.is_same_above(change.was, change.parent, change.height + 1)

  pair_was_linked(change)
  other_is_kept(change, tree, tree.root, tree.height)
  other_is_kept(change, tree, change.parent, change.height + 1)
  prove every number in 0..tree.branches.spans.size {
    every at in 0..tree.branches.span(number).count() {
      span = tree.branches.span(number)
      tree.has_node_at(
        tree.branches.child(number, at).number,
        span.height - 1,
        span.cuts[at],
        span.cuts[at + 1],
      )
    }
  } by {
    branch_is_linked(change, tree, number, at)
  }

  unfold change.changes_only_the_pair()
  prove every number in 0..tree.branches.spans.size {
    span = tree.branches.span(number)
    not span.is_used() or (span.height > 0 and change.was.encloses(span))
  }

  prove every number in 0..tree.twigs.size {
    span = tree.twig(number)
    span.is_sound() and (not span.is_used() or (span.height == 0 and change.was.encloses(span)))
  }
}

// If the pair is mended, only the parent can be too wide or too narrow.
pub proof fn regrouping_keeps_balance(change: Regrouping, tree: Outline, loose: Int) {
  require change.is_sound() and change.leads_to(tree)
  require change.was.is_balanced_except(loose, change.height)
    and change.is_in_pair(loose, change.height)
  require change.was.has_good_count(change.regrouped.span(change.left, change.height))
  require change.was.has_good_count(change.regrouped.span(change.right, change.height))
  claim tree.is_balanced_except(change.parent, change.height + 1)

  pair_was_linked(change)
  other_is_kept(change, tree, change.parent, change.height + 1)
  unfold change.changes_only_the_pair()
}

pub proof fn twig_keeps_links(tree: Outline, was: Outline, twig: Int) {
  require was.has_root() and was.is_linked() and was.is_balanced() and was.twig(twig).is_used()
  require identical(tree, Outline { ..was, twigs: tree.twigs }) and are_apart(tree.twigs)
  require tree.has_node_at(twig, 0, was.twig(twig).start(), was.twig(twig).end())
  require tree.twigs.size >= was.twigs.size and every number in 0..tree.twigs.size {
    tree.twig(number).is_sound() and (number == twig or tree.twig(number) == was.twig(number))
  }

  claim tree.has_root() and tree.is_linked() and tree.is_balanced_except(twig, 0)

  prove every number in 0..tree.branches.spans.size { tree.links_down(number) } by {
    prove was.links_down(number)
  }
}

// The two trees differ only in that the taller has a root with one child, which is the other's.
pub spec fn is_one_taller(tall: Outline, short: Outline) -> Bool {
  tall.height == short.height + 1
    and short.height >= 0
    and tall.size == short.size
    and tall.twigs == short.twigs
    and not short.branches.span(tall.root).is_used()
    and tall.branches.span(tall.root).count() == 1
    and tall.branches.child(tall.root, 0).number == short.root
    and (tall.branches.differs_only_at(short.branches, tall.root, tall.root)
      or short.branches.differs_only_at(tall.branches, tall.root, tall.root))
}

proof fn has_same_node(tall: Outline, short: Outline, number: Int, height: Int) {
  require is_one_taller(tall, short) and (height == 0 or number != tall.root)
  claim tall.span(number, height) == short.span(number, height)
  claim height == 0 or every at in 0..tall.branches.span(number).count() {
    tall.branches.child(number, at) == short.branches.child(number, at)
  }
}

proof fn has_same_link(tall: Outline, short: Outline, number: Int, at: Int) {
  spec span = tall.branches.span(number)
  spec child = tall.branches.child(number, at).number

  require is_one_taller(tall, short) and number != tall.root and 0 <= at < span.count()
  require short.is_linked() or (tall.is_linked() and tall.has_root())

  claim tall.has_node_at(child, span.height - 1, span.cuts[at], span.cuts[at + 1])
  claim short.has_node_at(child, span.height - 1, span.cuts[at], span.cuts[at + 1])

  has_same_node(tall, short, number, 1)
}

pub proof fn root_is_added(tall: Outline, short: Outline) {
  require is_one_taller(tall, short) and short.has_root() and short.is_linked()
  require short.is_balanced_except(short.root, short.height) and short.size <= 1 << 56
  require short.span(short.root, short.height).count() >= 4
  require tall.has_node_at(tall.root, tall.height, 0, tall.size + 1)
  claim tall.has_root() and tall.is_linked() and tall.is_balanced_except(short.root, short.height)
  claim tall.span(short.root, short.height) == short.span(short.root, short.height)

  node_is_wide(short, short.root, short.height, short.root)
  prove short.height < 31
  has_same_node(tall, short, short.root, short.height)

  prove every number in 0..tall.branches.spans.size {
    every at in 0..tall.branches.span(number).count() {
      span = tall.branches.span(number)
      tall.has_node_at(
        tall.branches.child(number, at).number,
        span.height - 1,
        span.cuts[at],
        span.cuts[at + 1],
      )
    }
  } by {
    if number != tall.root { has_same_link(tall, short, number, at) }
  }
}

pub proof fn root_is_removed(short: Outline, tall: Outline) {
  require is_one_taller(tall, short) and tall.has_root() and tall.is_linked()
  require tall.is_balanced_except(tall.root, tall.height)
  claim short.has_root() and short.is_linked() and short.is_balanced()

  has_one_parent(tall, tall.root, 0)
  has_same_node(tall, short, short.root, short.height)

  prove every number in 0..short.branches.spans.size {
    every at in 0..short.branches.span(number).count() {
      span = short.branches.span(number)
      short.has_node_at(
        short.branches.child(number, at).number,
        span.height - 1,
        span.cuts[at],
        span.cuts[at + 1],
      )
    }
  } by {
    if number != tall.root and 0 <= at < short.branches.span(number).count() {
      has_same_link(tall, short, number, at)
    }
  }
}
