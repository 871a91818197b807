// Which contracts are under which. A contract is known here by its position in the register.

pub type Family { pub readonly parents: List<Size?> }
  // A parent comes before the contracts under it, so none is its own ancestor.
  claim every at, parent in @parents {
    if parent is some(above) { above < at }
  }

pub fn Family.new() -> Family { Family { parents: [] } }

pub fn Family.add(edit self, parent: Size?) {
  require if parent is some(above) { above < @parents.size }
  claim @parents == old @parents + [parent]

  @parents.push(parent)
}

// Whether `low` is `high`, or is under it at any depth.
pub spec fn Family.is_within(self, low: Int, high: Int) -> Bool {
  decreases max(low, 0)
  claim if result { high <= low }

  if low == high { return true }
  some(some(parent)) = @parents.get(low) else return false
  parent < low and @is_within(parent, high)
}

pub fn Family.is_under(self, low: Size, high: Size) -> Bool {
  require low < @parents.size
  claim result == (low != high and @is_within(low, high))

  var at = low
  while @parents[at] is some(parent) {
    invariant at <= low and (at == low or at != high)
    invariant low == high or @is_within(low, high) == @is_within(at, high)

    if parent == high { return true }
    at = parent
  }

  false
}

// For each contract, finds the nearest marked one among itself and the agreements above it.
pub fn Family.marked_above(self, marks: [Bool]) -> List<Size?> {
  require marks.size == @parents.size
  claim result.size == marks.size
  claim every low in 0..marks.size {
    match result[low] {
      some(high) => high < marks.size and marks[high] and @is_within(low, high)
      none => every high in 0..marks.size {
        if @is_within(low, high) { not marks[high] }
      }
    }
  }

  // A marked contract finds itself, and any other finds what its parent does.
  claim every low, parent in @parents {
    if marks[low] {
      result[low] == low
    } else if parent is some(above) {
      result[low] == result[above]
    } else {
      result[low] is none
    }
  }

  var found = List<Size?>()
  for at, parent in @parents {
    found.push(if marks[at] { at } else if parent is some(above) { found[above] } else { none })
  }

  found
}

// For each contract, finds a marked one among itself and the contracts under it.
pub fn Family.marked_below(self, marks: [Bool]) -> List<Size?> {
  require marks.size == @parents.size
  claim result.size == marks.size
  claim every high in 0..marks.size {
    match result[high] {
      some(low) => low < marks.size and marks[low] and @is_within(low, high)
      none => every low in 0..marks.size {
        if @is_within(low, high) { not marks[low] }
      }
    }
  }

  var found: List<Size?> = List.filled(marks.size, none)
  for at, parent in reverse @parents {
    invariant every high in 0..marks.size {
      if found[high] is some(low) { low < marks.size and marks[low] and @is_within(low, high) }
    }

    // Children come after their parents, so each has passed its mark up before its parent's turn.
    invariant every done in at..marks.size { @is_passed_up(marks, found, done) }

    if marks[at] { found[at] = at }
    if parent is some(above) and found[at] is some(low) {
      proof @within_parent(low, at, above)
      found[above] = low
    }
  }

  prove every high in 0..marks.size {
    every low in 0..marks.size {
      if @is_within(low, high) and found[low] is not none { found[high] is not none }
    }
  } by {
    @passes_to_every_ancestor(marks, found, low, high)
  }

  found
}

spec fn Family.is_passed_up(self, marks: [Bool], found: [Size?], at: Int) -> Bool {
  is_found = found.get(at) is some(some(_))
  (is_found or marks.get(at) != true)
    and if is_found and @parents.get(at) is some(some(above)) { found.get(above) is some(some(_)) }
}

proof fn Family.within_parent(self, low: Int, middle: Int, high: Size) {
  require @is_within(low, middle), @parents.get(middle) == some(some(high))
  decreases max(low, 0)
  claim @is_within(low, high)

  if low != middle and @parents.get(low) is some(some(above)) {
    @within_parent(above, middle, high)
  }
}

proof fn Family.passes_to_every_ancestor(
  self,
  marks: [Bool],
  found: [Size?],
  low: Size,
  high: Int,
) {
  require every at in 0..@parents.size { @is_passed_up(marks, found, at) }
  decreases low
  claim if @is_within(low, high) and found.get(low) is some(some(_)) {
    found.get(high) is some(some(_))
  }

  if @parents.get(low) is some(some(above)) { @passes_to_every_ancestor(marks, found, above, high) }
}

test "marks spread to any depth, and not to siblings" {
  var family = Family.new()
  parents: List<Size?> = [none, 0, 1, 0, none]
  for parent in parents { family.add(parent) }

  marks = [false, true, false, false, false]
  expect family.marked_above(marks) == [none, 1, 1, none, none]
  expect family.marked_below(marks) == [1, 1, none, none, none]
  expect family.marked_below([false, false, true, false, false]) == [2, 2, 2, none, none]
}
