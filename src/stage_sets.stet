// Lists the sets of stages that a solver might skip. A set is its stages' positions in rising
// order.

pub spec fn is_stage_set(set: [Size], stage_count: Int) -> Bool {
  (every stage in set { stage < stage_count }) and every at in 1..set.size { set[at - 1] < set[at] }
}

// Returns the sets of 1 to `max_size` stages, smallest first.
pub fn skip_sets(stage_count: Size, max_size: Int) -> List<List<Size>> {
  // Every such set is listed once, and nothing else is.
  claim every set: List<Size> {
    result.count_of(set) == once_if(1 <= set.size <= max_size and is_stage_set(set, stage_count))
  }

  var all = List<List<Size>>(), latest: List<List<Size>> = [[]]
  for size in 0..min(max_size, stage_count) {
    invariant every set: List<Size> {
      latest.count_of(set) == once_if(set.size == size and is_stage_set(set, stage_count))
    }

    invariant every set: List<Size> {
      all.count_of(set) == once_if(1 <= set.size <= size and is_stage_set(set, stage_count))
    }

    latest = one_larger(latest, stage_count)
    all.extend(latest)
  }

  proof no_set_outnumbers_the_stages(stage_count)
  all
}

// Returns how many sets `skip_sets` would list. There can be far too many to list.
pub fn set_count(stage_count: Size, max_size: Int) -> Int {
  claim result == skip_sets(stage_count, max_size).size

  if max_size < 1 { return 0 }

  // For each size, this is how many sets of the stages so far are no larger, with the empty one.
  largest = min(max_size, stage_count)
  var up_to = List.filled(largest + 1, 1)
  for stage in 0..stage_count {
    invariant every size, sets in up_to { sets == sets_up_to(stage, size).size }

    up_to = List.filled_by(up_to.size, size => {
      if size == 0 { 1 } else { up_to[size] + up_to[size - 1] }
    })
  }

  proof every_set_is_counted(stage_count, max_size)
  up_to[largest] - 1
}

// A set either has the last stage or hasn't.
spec fn sets_up_to(stage_count: Size, max_size: Size) -> [[Size]] {
  claim every set: List<Size> {
    result.count_of(set) == once_if(set.size <= max_size and is_stage_set(set, stage_count))
  }

  claim every set in result { set.size <= min(max_size, stage_count) }

  if stage_count == 0 or max_size == 0 { return [[]] }

  last: Size = stage_count - 1
  proof each_with_stage(sets_up_to(last, max_size - 1), last)
  sets_up_to(last, max_size) + sets_up_to(last, max_size - 1).map(set => set + [last])
}

proof fn each_with_stage(sets: [[Size]], stage: Size) {
  claim every set: List<Size> {
    sets.map(start => start + [stage]).count_of(set)
      == if set.last() == stage { sets.count_of(set[..set.size - 1]) } else { 0 }
  }

  if not sets.is_empty() { each_with_stage(sets[..sets.size - 1], stage) }
}

proof fn every_set_is_counted(stage_count: Size, max_size: Int) {
  require min(max_size, stage_count) <= 1 << 48  // A List has room for no larger set.
  claim skip_sets(stage_count, max_size).size + 1
    == sets_up_to(stage_count, max_size.clamp(0, stage_count)).size

  no_set_outnumbers_the_stages(stage_count)
  listed = skip_sets(stage_count, max_size).map(set => set[..]) + [[]]
  counted = sets_up_to(stage_count, max_size.clamp(0, stage_count))
  prove every set: List<Size> { listed.count_of(set) == counted.count_of(set) }
  prove is_permutation(listed, counted)
}

pub spec fn once_if(condition: Bool) -> Int {
  if condition { 1 } else { 0 }
}

pub proof fn no_set_outnumbers_the_stages(stage_count: Size) {
  claim every set: List<Size> {
    if is_stage_set(set, stage_count) { set.size <= stage_count }
  }
}

// Returns each way to add a later stage to one of the sets.
pub fn one_larger(sets: [List<Size>], stage_count: Size) -> List<List<Size>> {
  claim every set: List<Size> { result.count_of(set) == ways_to_make(set, sets, stage_count) }

  var larger = List<List<Size>>()
  for at, start in sets {
    invariant every set: List<Size> {
      larger.count_of(set) == ways_to_make(set, sets[..at], stage_count)
    }

    first = if start.last() is some(last) { last + 1 } else { 0 }
    for stage in first..stage_count {
      invariant every set: List<Size> {
        larger.count_of(set)
          == ways_to_make(set, sets[..at], stage_count)
            + ways_to_make(set, [start], min(stage, stage_count))
      }

      larger.push(start + [stage])
    }
  }

  larger
}

// Returns each way to take one stage out of the set.
pub fn one_smaller(set: [Size]) -> List<List<Size>> {
  claim result.size == set.size and every at, part in result { part == without(set, at) }

  List.filled_by(set.size, at => set[..at] + set[at + 1..])
}

pub spec fn without(set: [Size], at: Size) -> [Size] {
  if at < set.size { set[..at] + set[at + 1..] } else { set }
}

pub spec fn contains(set: [Size], part: [Size]) -> Bool {
  every stage in part { set.has(stage) }
}

pub proof fn one_stage_goes(set: [Size], stage_count: Size, at: Size) {
  require is_stage_set(set, stage_count), at < set.size
  claim is_stage_set(without(set, at), stage_count) and without(set, at).size == set.size - 1
  claim every stage: Size {
    without(set, at).has(stage) == (set.has(stage) and stage != set[at])
  }
}

// How many of `starts` become this set when a later stage, which is below `end`, is added.
pub spec fn ways_to_make(set: [Size], starts: [List<Size>], end: Int) -> Int {
  last = set.last() else return 0
  rest = set[..set.size - 1]
  if last >= end or (rest.last() is some(previous) and previous >= last) { return 0 }

  starts.count(start => start == rest)
}
