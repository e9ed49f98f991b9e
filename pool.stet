// A tree's nodes are kept in a pool and not inside their parents, so that a loop can go down the
// tree, and an item can be lent to a caller.

import ./new_tree { branch_width }
import ./nodes { Blank, Node, NodeId, Row, share }
import ./spans { Span, are_apart, is_level_moved, is_rising, sum_of_widths, widest_child }
import ./starts { Change, Starts, lanes, nowhere_at }

pub type Pool<C: Owned> {
  nodes: List<Node<C>>,
  vacant: List<NodeId>,
  pub readonly spans: ProofOnly<List<Span>>,
}
  claim @spans.size == @nodes.size and are_apart(@spans)
  claim every number in 0..@spans.size { @span(number).is_sound() }
  claim every number, node in @nodes {
    @span(number).count() == node.count and @span(number).describes(node.starts)
  }
  claim every id in @vacant { id.number < @nodes.size and not @span(id.number).is_used() }
  claim every later in 0..@vacant.size {
    every at in 0..later { @vacant[at] != @vacant[later] }
  }

pub spec fn Pool.span(self, number: Int) -> Span { @spans.get(number) else Span {} }

pub spec fn Pool.child(self, number: Int, at: Int) -> C {
  require 0 <= number < @spans.size and 0 <= at < lanes

  @nodes[number].children[at]
}

// Apart from these two, the nodes are as they were.
pub spec fn Pool.differs_only_at(self, was: Pool<C>, one: Int, other: Int) -> Bool {
  @spans.size >= was.spans.size and every number in 0..@spans.size {
    if number != one and number != other {
      @span(number) == was.span(number)
        and number < was.spans.size
        and identical(@nodes[number].children, was.nodes[number].children)
    }
  }
}

pub spec fn Pool.differs_only_in_child(self, was: Pool<C>, changed: Int, changed_at: Int) -> Bool {
  @spans.size == was.spans.size and every number in 0..@spans.size {
    every at in 0..lanes {
      (number == changed and at == changed_at)
        or identical(@child(number, at), was.child(number, at))
    }
  }
}

pub spec fn Pool.has_children_of(self, was: Pool<C>) -> Bool {
  @spans.size == was.spans.size and every number in 0..@spans.size {
    identical(@nodes[number].children, was.nodes[number].children)
  }
}

// A node has the positions that it had, though its children may not.
pub spec fn Pool.has_bounds_of(self, was: Pool<C>, number: Int) -> Bool {
  (span, old_span) = (@span(number), was.span(number))
  span.is_used()
    and span.height == old_span.height
    and span.start() == old_span.start()
    and span.end() == old_span.end()
}

// This child was at `was_at` in node `was_in`, at the same height and with the same positions.
pub spec fn Pool.kept_child(
  self,
  number: Int,
  at: Int,
  was: Pool<C>,
  was_in: Int,
  was_at: Int,
) -> Bool {
  (span, old_span) = (@span(number), was.span(was_in))
  0 <= at < span.count()
    and 0 <= was_at < old_span.count()
    and span.height == old_span.height
    and span.cuts[at] == old_span.cuts[was_at]
    and span.cuts[at + 1] == old_span.cuts[was_at + 1]
    and identical(@child(number, at), was.child(was_in, was_at))
}

// Two neighbors have the children that they had between them, and nothing else has changed. The
// right one may be unused, before or after.
pub spec fn Pool.is_regrouped(self, was: Pool<C>, left: Int, right: Int) -> Bool {
  left != right
    and @differs_only_at(was, left, right)
    and @span(left).is_used()
    and @span(left).count() + @span(right).count()
      == was.span(left).count() + was.span(right).count()
    and @span(left).start() == was.span(left).start()
    and @end_of_pair(left, right) == was.end_of_pair(left, right)
    and @are_neighbors(left, right)
    and @span(left).height == was.span(left).height
    and @keeps_children(was, left, right)
}

pub spec fn Pool.keeps_children(self, was: Pool<C>, left: Int, right: Int) -> Bool {
  opaque

  (kept, had) = (@span(left).count(), was.span(left).count())
  (every at in 0..kept {
    if at < had {
      @kept_child(left, at, was, left, at)
    } else {
      @kept_child(left, at, was, right, at - had)
    }
  })
    and every at in 0..@span(right).count() {
      if kept + at < had {
        @kept_child(right, at, was, left, kept + at)
      } else {
        @kept_child(right, at, was, right, kept + at - had)
      }
    }
}

// Which node had a child before two were regrouped, and where.
pub spec fn Pool.origin(
  self,
  was: Pool<C>,
  left: Int,
  right: Int,
  number: Int,
  at: Int,
) -> (Int, Int) {
  opaque

  require @is_regrouped(was, left, right) and 0 <= at < @span(number).count()
  claim @kept_child(number, at, was, result.0, result.1)
  claim if number == left or number == right {
    result.0 == left or result.0 == right
  } else {
    result == (number, at)
  }

  if number != left and number != right { return (number, at) }
  (in_pair, had) =
    (if number == left { at } else { @span(left).count() + at }, was.span(left).count())
  if in_pair < had { (left, in_pair) } else { (right, in_pair - had) }
}

pub spec fn Pool.end_of_pair(self, left: Int, right: Int) -> Int {
  @span(if @span(right).is_used() { right } else { left }).end()
}

pub spec fn Pool.are_neighbors(self, left: Int, right: Int) -> Bool {
  not @span(right).is_used()
    or (@span(left).height == @span(right).height and @span(left).end() == @span(right).start())
}

// No node on this level has any of these positions.
pub spec fn Pool.has_room_for(self, span: Span) -> Bool {
  every number in 0..@spans.size { @span(number).is_apart_from(span) }
}

pub fn Pool.new(room: Size) -> Pool<C> {
  claim result.spans.size == 0 and result.has_no_vacancies()

  var nodes = List<Node<C>>()
  nodes.reserve_exact(room)
  Pool { nodes, vacant: [], spans: proof_only([]) }
}

pub spec fn Pool.has_no_vacancies(self) -> Bool { @vacant.is_empty() }

pub inline fn Pool.at(self, id: NodeId) -> read Node<C> { @nodes[id.number] }

pub inline fn Pool.child_of(self, id: NodeId, at: Int) -> edit C { @nodes[id.number].children[at] }

// Returns which of a node's children holds an offset, and the offset within that child.
internal inline fn Pool.find(self, id: NodeId, offset: Int) -> (Int, Int) {
  spec span = @span(id.number)

  proved require 0 <= offset < span.width()
  claim never panics
  claim span.child_covers(result.0, span.start() + offset)
  claim result.1 == span.start() + offset - span.cuts[result.0]

  @at(id).starts.find(offset)
}

// How many of a node's items come before a child.
internal fn Pool.start_of(self, id: NodeId, at: Size) -> Int {
  spec span = @span(id.number)

  proved require at < span.count()
  claim never panics
  claim result == span.cuts[at] - span.start()

  @at(id).start_of(at)
}

// Notes a change in the size of the child that holds an offset. That moves the rest of its level.
internal inline fn Pool.resize(edit self, id: NodeId, offset: Int, change: Change) {
  spec span = (old self).span(id.number)
  spec index = span.start() + offset

  proved require span.covers(index) and span.survives(index, change)
  proved require span.width() + change < nowhere_at(span.height)
  claim never panics
  claim @has_children_of(old self)
  claim is_level_moved(@spans, old @spans, span.height, index, change)

  @nodes[id.number].starts.resize(offset, change)
  @spans = proof_only(
    @spans.map(was => if was.height == span.height { was.after_resize(index, change) } else { was })
  )
}

// Adds a child, whose items come out of the child before it.
internal fn Pool.insert(edit self, id: NodeId, at: Size, start: Int, take child: C) {
  spec span = (old self).span(id.number)
  spec cut = span.start() + start

  proved require 0 < at <= span.count() < lanes and span.cuts[at - 1] < cut < span.cuts[at]
  claim never panics
  claim @differs_only_at(old self, id.number, id.number)
  claim @span(id.number) == Span { ..span, cuts: span.cuts[..at] + [cut] + span.cuts[at..] }
  claim every other in 0..=span.count() {
    identical(
      @child(id.number, other),
      if other == at { old child } else { (old self).child(id.number, other - Int(other > at)) },
    )
  }

  @nodes[id.number].insert(at, start, child)
  @spans = proof_only(
    @spans.with_item_at(id.number, Span { ..span, cuts: span.cuts[..at] + [cut] + span.cuts[at..] })
  )
}

// Removes a child, whose items go to the child before it.
internal fn Pool.remove<C: Owned + Blank>(edit self, id: NodeId, at: Size) -> C {
  spec span = (old self).span(id.number)

  proved require 0 < at < span.count()
  claim never panics
  claim @differs_only_at(old self, id.number, id.number)
  claim @span(id.number) == Span { ..span, cuts: span.cuts.without(at) }
  claim identical(result, (old self).child(id.number, at))
  claim every other in 0..span.count() - 1 {
    identical(@child(id.number, other), (old self).child(id.number, other + Int(other >= at)))
  }

  child = @nodes[id.number].remove(at)
  @spans = proof_only(@spans.with_item_at(id.number, Span { ..span, cuts: span.cuts.without(at) }))
  child
}

// Frees a node that has just one child, and returns that child.
internal fn Pool.dissolve<C: Owned + Blank>(edit self, id: NodeId) -> C {
  proved require @span(id.number).count() == 1
  claim never panics
  claim @differs_only_at(old self, id.number, id.number) and not @span(id.number).is_used()
  claim identical(result, (old self).child(id.number, 0))

  child = @nodes[id.number].remove(0)
  @vacant.push(id)
  @spans = proof_only(@spans.with_item_at(id.number, Span {}))
  child
}

// Returns an unused node.
fn Pool.add_empty<C: Owned + Blank>(edit self, height: Size) -> NodeId {
  claim never panics
  claim @differs_only_at(old self, result.number, result.number)
  claim not (old self).span(result.number).is_used() and not @span(result.number).is_used()
  claim result.number < @nodes.size and not @vacant.has(result)
  claim @nodes[result.number].starts.nowhere() == nowhere_at(height)
  claim if (old self).has_no_vacancies() {
    @has_no_vacancies() and result.number == old @nodes.size
  }

  if @vacant.pop() is some(id) {
    @nodes[id.number].starts = Starts.new(height)
    return id
  }

  @nodes.push(Node<C>.empty(height))
  @spans = proof_only(@spans + [Span {}])
  NodeId { number: @nodes.size - 1 }
}

// A chunk or a node that has no parent yet, and the index of its first item.
pub data Child<C: Owned> { start: Size, value: C }

// Adds a node, and moves these children into it.
internal fn Pool.add_parent<C: Owned + Blank>(
  edit self,
  edit children: [Child<C>],
  height: Size,
  span: ProofOnly<Span>,
) -> NodeId {
  proved require span.is_sound() and span.height == height and @has_room_for(span)
  proved require span.count() == children.size > 0
  proved require every at, child in children { child.start == span.cuts[at] }
  claim never panics
  claim @differs_only_at(old self, result.number, result.number)
  claim not (old self).span(result.number).is_used() and @span(result.number) == span
  claim every at, child in old children { identical(@child(result.number, at), child.value) }
  claim if (old self).has_no_vacancies() {
    @has_no_vacancies() and result.number == old @spans.size
  }

  id = @add_empty(height)
  fill(edit @nodes[id.number], edit children)
  @spans = proof_only(@spans.with_item_at(id.number, span))
  id
}

// Where a child starts, or else where the last one ends.
pub spec fn cut_at<C: Owned>(level: [Child<C>], at: Int, end: Int) -> Int {
  if 0 <= at < level.size { level[at].start } else { end }
}

// These children are in order, have every position up to `end`, and can go in nodes of this height.
pub spec fn is_level<C: Owned>(level: [Child<C>], height: Int, end: Int) -> Bool {
  level.size > 0
    and level[0].start == 0
    and end <= widest_child(height + lanes)
    and (every at in 0..level.size {
      level[at].start < end and cut_at(level, at + 1, end) - level[at].start <= widest_child(height)
    })
    and every later in 0..level.size {
      every at in 0..later { level[at].start < level[later].start }
    }
}

// This node is the parent of a group of a new level's children.
pub spec fn Pool.has_group(self, number: Int, level: [Child<C>], group: Int, end: Int) -> Bool {
  (span, first) = (@span(number), group * branch_width)
  count = if first + 2 * branch_width <= level.size { branch_width } else { level.size - first }
  0 <= first < level.size
    and span.count() == count
    and span.start() == level[first].start
    and span.end() == cut_at(level, first + count, end)
    and every at in 0..count {
      span.cuts[at] == level[first + at].start
        and span.cuts[at + 1] == cut_at(level, first + at + 1, end)
        and identical(@child(number, at), level[first + at].value)
    }
}

pub spec fn Pool.starts_with(self, was: Pool<C>) -> Bool {
  @spans.size >= was.spans.size and every number in 0..was.spans.size {
    @span(number) == was.span(number)
      and identical(@nodes[number].children, was.nodes[number].children)
  }
}

pub spec fn Pool.has_added_level(
  self,
  was: Pool<C>,
  parents: [Child<NodeId>],
  children: [Child<C>],
  height: Int,
  end: Int,
) -> Bool {
  @has_no_vacancies()
    and @starts_with(was)
    and @spans.size == was.spans.size + parents.size
    and parents.size == max(children.size / branch_width, 1)
    and is_level(parents, height + 1, end)
    and every group, parent in parents {
      number = was.spans.size + group
      parent.value.number == number
        and @span(number).height == height
        and @span(number).start() == parent.start
        and @span(number).end() == cut_at(parents, group + 1, end)
        and @has_group(number, children, group, end)
    }
}

// Builds the level above some children. The last node takes the remainder too.
internal fn Pool.add_level<C: Owned + Blank>(
  edit self,
  take children: List<Child<C>>,
  height: Size,
  end: ProofOnly<Int>,
) -> List<Child<NodeId>> {
  spec level = old children
  spec added = old @spans.size

  proved require @has_no_vacancies() and is_level(children, height, end)
  proved require every number in 0..@spans.size { @span(number).height < height }
  claim never panics
  claim @has_added_level(old self, result, level, height, end)

  count = max(children.size / branch_width, 1)
  var parents = List<Child<NodeId>>()
  for next in 0..count {
    invariant @has_no_vacancies() and @starts_with(old self) and @spans.size == added + next
    invariant parents.size == next and children.size == level.size
    invariant next == count
      or every at in next * branch_width..level.size { identical(children[at], level[at]) }
    invariant every group, parent in parents {
      span = @span(added + group)
      parent.value.number == added + group
        and span.height == height
        and span.start() == parent.start
        and span.width() <= widest_child(height + 1)
        and @has_group(added + group, level, group, end)
    }

    first = next * branch_width
    last = if next == count - 1 { children.size } else { first + branch_width }
    spec span = Span { height, cuts: range_list(first, last + 1).map(at => cut_at(level, at, end)) }
    prove every at in 0..=last - first { span.cuts[at] == cut_at(level, first + at, end) }
    proof sum_of_widths(span, span.count())
    prove span.is_sound() and span.width() <= widest_child(height + 1)
    prove @has_room_for(span)

    start = children[first].start
    parent = @add_parent(edit children[first..last], height, proof_only(span))
    prove @has_group(added + next, level, next, end)
    parents.push(Child { start, value: parent })
  }

  parents
}

fn fill<C: Owned + Blank>(edit node: Node<C>, edit children: [Child<C>]) {
  proved require node.count == 0 and node.is_padded()
  proved require 0 < children.size <= lanes
  proved require every child in children {
    0 <= child.start - children[0].start < node.starts.nowhere()
  }

  claim never panics
  claim node.count == children.size and node.is_padded()
  claim node.starts.nowhere() == (old node).starts.nowhere()
  claim every at, child in old children {
    node.starts.lane(at) == child.start - (old children)[0].start
      and identical(node.children[at], child.value)
  }

  first = children[0].start
  for next in 0..children.size {
    node.insert(next, children[next].start - first, replace(edit children[next].value, C.blank()))
  }
}

// Moves a node's second half into a new one. Returns the size of the first half, and the new node.
internal fn Pool.split<C: Owned + Blank>(edit self, id: NodeId, height: Size) -> (Int, NodeId) {
  spec span = (old self).span(id.number)

  proved require span.count() >= 2 and span.height == height
  claim never panics
  claim not (old self).span(result.1.number).is_used()
  claim @is_regrouped(old self, id.number, result.1.number)
  claim @span(id.number).count() == span.count() / 2 and result.0 == @span(id.number).width()

  new = @add_empty(height)
  boundary = @regroup(id, new, 0, @at(id).count / 2)
  (boundary else panic("each half has children"), new)
}

// Joins two neighbors and frees the right one, or evens them out if they're too many for one node.
// `boundary` is the number of items in the left one, and the new number is returned if both remain.
internal fn Pool.join<C: Owned + Blank>(
  edit self,
  left: NodeId,
  right: NodeId,
  boundary: Int,
) -> Int? {
  spec first = (old self).span(left.number)
  spec second = (old self).span(right.number)
  spec total = first.count() + second.count()

  proved require first.is_used() and second.is_used() and @are_neighbors(left.number, right.number)
  proved require boundary == first.width() and boundary + second.width() < nowhere_at(first.height)
  claim never panics
  claim @is_regrouped(old self, left.number, right.number)
  claim @span(left.number).count() == if total < lanes { total } else { total / 2 }
  claim if total < lanes {
    result is none
  } else {
    result is some(size) and size == @span(left.number).width()
  }

  count = @at(left).count + @at(right).count
  new_boundary = @regroup(left, right, boundary, if count < lanes { count } else { count / 2 })
  if new_boundary is none { @vacant.push(right) }
  new_boundary
}

// Moves children between neighbors until the left one has `count`, as `share` does.
fn Pool.regroup<C: Owned + Blank>(
  edit self,
  left: NodeId,
  right: NodeId,
  boundary: Int,
  count: Size,
) -> Int? {
  spec first = (old self).span(left.number)
  spec second = (old self).span(right.number)
  spec total = first.count() + second.count()

  proved require first.is_used() and right.number < @nodes.size and left != right
  proved require @are_neighbors(left.number, right.number) and not @vacant.has(right)
  proved require @nodes[right.number].starts.nowhere() == nowhere_at(first.height)
  proved require boundary == if second.is_used() { first.width() } else { 0 }
  proved require first.width() + second.width() < nowhere_at(first.height)
  proved require 0 < count <= min(total, lanes) and total - count <= lanes
  claim never panics
  claim @is_regrouped(old self, left.number, right.number) and @span(left.number).count() == count
  claim if count == total {
    result is none
  } else {
    result is some(size) and size == @span(left.number).width()
  }

  claim @vacant == old @vacant

  spec cuts = joined_cuts(first, second)
  spec new_first = Span { ..first, cuts: cuts[..=count] }
  spec new_second = if count == total { Span {} } else { Span { ..first, cuts: cuts[count..] } }
  spec row = Row<C> { left: @nodes[left.number], right: @nodes[right.number], boundary }
  prove every at in 0..total { row.start(at) == cuts[at] - cuts[0] }

  new_boundary = @nodes.edit_two(
    left.number,
    right.number,
    (edit left_node, edit right_node) => share(edit left_node, edit right_node, boundary, count),
  )

  prove new_first.is_sound() and new_second.is_sound()
  prove new_first.describes(@nodes[left.number].starts)
  prove new_second.describes(@nodes[right.number].starts)
  @spans =
    proof_only(@spans.with_item_at(left.number, new_first).with_item_at(right.number, new_second))

  new_boundary
}

spec fn joined_cuts(first: Span, second: Span) -> List<Int> {
  opaque

  require first.is_used() and first.is_sound() and second.is_sound()
  require not second.is_used() or first.end() == second.start()
  claim result.size == first.count() + second.count() + 1 and is_rising(result)
  claim every at in 0..result.size {
    result[at] == if at <= first.count() { first.cuts[at] } else { second.cuts[at - first.count()] }
  }

  if second.is_used() { first.cuts + second.cuts[1..] } else { first.cuts }
}
