test "a node of any height has room for its fullest children" {
  height = each(0..=10)
  child_size = 127 * 15.pow(height)
  count = each(1, 8, lanes)
  var starts = Starts.new(height)
  for at in 0..count { starts.set(at, at * child_size) }
  for at in 0..count {
    for offset in [0, child_size - 1] {
      expect starts.find(at * child_size + offset) == (at, offset)
    }
  }

  changed = each(0..count)
  change = each(Change(-127), Change(127))
  starts.resize(changed * child_size, change)
  for at in 0..count {
    expect starts.get(at) == at * child_size + Int(at > changed) * change
  }

  for at in count..lanes { expect starts.get(at) is none }
}
