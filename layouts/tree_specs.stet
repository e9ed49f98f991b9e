// The terms for claims about a tree.

part of tree

pub spec fn Tree.items(self) -> List<T> {
  stored = @items_under(@root, @height)
  if @held.is_empty() { return stored }
  index = @finger.place.start + @held_offset
  stored[..index] + @held + stored[index..]
}

spec fn Tree.items_under(self, id: NodeId, height: Size) -> List<T> {
  if height == 0 { return @twigs.at(id).children.flat_map(chunk => chunk) }
  branch = @branches.at(id)
  branch.children[..branch.count].flat_map(child => @items_under(child, height - 1))
}

pub spec fn Tree.is_valid(self) -> Bool {
  place = @finger.place
  is_lifted = @finger.size == 0 and @finger.growth == 0 and @held.is_empty()
  @checked_size(@root, @height) == @size - @finger.growth
    and (is_lifted
      or (@search(place.start) == place and @chunk(place).size + @held.size == @finger.size))
    and (@held.is_empty() or (@held.size == 1 and @held_offset < @finger.size))
}

// The number of items that a node knows of, or none if its starts or those under it are wrong.
spec fn Tree.checked_size(self, id: NodeId, height: Size) -> Int? {
  if height == 0 {
    twig = try @twigs.valid_node(id)
    return twig.checked_size(range_list(0, twig.count).map(at => {
      has_finger = id == @finger.place.twig and at == @finger.place.at
      some(twig.children[at].size + if has_finger { @held.size - @finger.growth } else { 0 })
    }))
  }

  branch = try @branches.valid_node(id)
  branch.checked_size(
    branch.children[..branch.count].map(child => @checked_size(child, height - 1))
  )
}
