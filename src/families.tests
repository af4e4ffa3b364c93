import ./branches { Stack }
import ./frames { ground }

test "a sweep takes each side in turn, and waits on one that has cost more" {
  var branches = Branches.new()
  row = List.filled_by(6, _ => branches.add(Stack { top: ground, depth: 0 })).reversed()
  (extra_steps, expected) = each((0, [2, 3, 1, 4, 0, 5]), (10, [2, 3, 4, 5, 1, 0]))

  var sweep = Sweep.new(branches, row[2]), given = List<Branch>()
  while sweep.next(branches, 0) is some(branch) {
    if given.is_empty() { sweep.charge(extra_steps) }
    given.push(branch)
  }

  expect given == expected.map(at => row[at])
}

test "a walk that meets an earlier one takes its answer" {
  var frames = Frames.new(4, 64), walks = Walks {}
  oldest = try frames.push(ground, 0)
  junction = try frames.push(try frames.push(oldest, 0), 0)
  frames.hold(junction)
  (first, second) = (try frames.push(junction, 0), try frames.push(junction, 0))

  expect walks.descend(frames, first, 3) == Walk { end: oldest, steps: 3 }
  expect walks.descend(frames, second, 3) == Walk { end: oldest, steps: 1 }
}
