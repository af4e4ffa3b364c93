// The table of live branches, and the handles that refer to them.
import ./frames { Frame, ground }
import ./tree { Tree }

// A handle to one stack in a Region. A copy of it refers to the same branch, and only `fork` makes
// another. Nothing ties it to its region, so use it only with the one that it came from.
pub type Branch { record: Int, serial: Serial }

Branch is Equal

pub data Stack { top: Frame, depth: Size }

// A serial number is never given out twice, so an old handle can't match a reused record.
type Serial = Int where it >= 0

// What a spare record has in place of a serial number, so that no handle matches it.
const spare = -1

// What's beyond each end of the row.
const no_record = -1

// A live record is linked to its neighbors in the row. A spare one's `right` is the next spare one.
type Record { serial: Int, stack: Stack, left: Int, right: Int }

// The live branches stand in a row. Each is added beside another or at the left end, and none ever
// moves past another. The links are in the records, so `remove` does without allocating.
pub type Branches {
  records: List<Record> = [],
  leftmost: Int = no_record,
  first_spare: Int = 0,  // The list of spare records ends with the one that would be pushed next.
  next_serial: Serial = 0,
  pub readonly count: Int = 0,
  roster: ProofOnly<Roster> = proof_only(Roster { numbers: [], positions: [] }),
}
  claim every record in @records { spare <= record.serial < @next_serial }
  claim every number, record in @records {
    every earlier in 0..number {
      record.serial == spare or @records[earlier].serial != record.serial
    }
  }
  // No record is ever lost: the roster has each just once, and those after `count` are spare.
  claim @count == @records.count(record => record.serial != spare)
  claim @roster.lists_each_once(@records.size)
  claim every number, record in @records {
    (record.serial == spare) == (@roster.position(number) >= @count)
  }
  // The links follow the roster.
  claim @leftmost == @roster.in_row(0, @count) and @first_spare == @roster.number(@count)
  claim every number, record in @records { @roster.has_links(number, record, @count) }

pub fn Branches.new() -> Branches { Branches {} }

// How many records the table has, whether they're live or spare.
pub fn Branches.record_count(self) -> Size { @records.size }

pub fn Branches.has(self, branch: Branch) -> Bool {
  @records.get(branch.record) is some(record) and record.serial == branch.serial
}

pub fn Branches.stack(self, branch: Branch) -> edit Stack {
  if edit @records.get(branch.record) is some(record) and record.serial == branch.serial {
    return record.stack
  }

  panic("the region has no such branch")
}

// Whether the table has given out this handle's serial number, and so never will again.
pub spec fn Branches.has_issued(self, branch: Branch) -> Bool { branch.serial < @next_serial }

// Adds a branch at the left end of the row.
pub fn Branches.add(edit self, stack: Stack) -> Branch { @add_after(no_record, stack) }

pub fn Branches.add_left_of(edit self, neighbor: Branch, stack: Stack) -> Branch {
  require @has(neighbor)

  @add_after(@records[neighbor.record].left, stack)
}

pub fn Branches.add_right_of(edit self, neighbor: Branch, stack: Stack) -> Branch {
  require @has(neighbor)

  @add_after(neighbor.record, stack)
}

inline fn Branches.add_after(edit self, left: Int, stack: Stack) -> Branch {
  proved require left == no_record or 0 <= @roster.position(left) < @count
  claim @keeps_others(old self, result)
  claim every frame: Int {
    @count_on(frame) == (old self).count_on(frame) + Int(frame == stack.top)
  }

  branch = Branch { record: @first_spare, serial: @next_serial }
  right = if edit @records.get(left) is some(record) {
    replace(edit record.right, branch.record)
  } else {
    replace(edit @leftmost, branch.record)
  }

  if edit @records.get(right) is some(record) { record.left = branch.record }
  added = Record { serial: @next_serial, stack, left, right }
  if edit @records.get(branch.record) is some(record) {
    @first_spare = replace(edit record, added).right
  } else {
    @records.push(added)
    @first_spare = @records.size
    @roster = proof_only(@roster.with_another())
  }

  @roster = proof_only(@roster.moved(@count, @roster.position(left) + 1))
  @next_serial += 1
  @count += 1
  branch
}

pub fn Branches.remove(edit self, branch: Branch) -> Stack {
  claim @keeps_others(old self, branch)
  claim every frame: Int {
    @count_on(frame) == (old self).count_on(frame) - Int(frame == result.top)
  }

  stack = @stack(branch)
  Record { left, right, .. } = @records[branch.record]
  @records[branch.record].serial = spare
  @records[branch.record].right = @first_spare
  @first_spare = branch.record
  if edit @records.get(left) is some(record) { record.right = right } else { @leftmost = right }
  if edit @records.get(right) is some(record) { record.left = left }
  @count -= 1
  @roster = proof_only(@roster.moved(@roster.position(branch.record), @count))
  stack
}

pub fn Branches.left_of(self, branch: Branch) -> Branch? {
  require @has(branch)
  claim @is_at(result, @position(branch) - 1)

  @branch_in(@records[branch.record].left)
}

pub fn Branches.right_of(self, branch: Branch) -> Branch? {
  require @has(branch)
  claim @is_at(result, @position(branch) + 1)

  @branch_in(@records[branch.record].right)
}

fn Branches.branch_in(self, number: Int) -> Branch? {
  Branch { record: number, serial: (try @records.get(number)).serial }
}

// The live branches, in no particular order.
pub fn Branches.list(self) -> List<Branch> {
  claim result.size == @count and have_different_ages(result)
  claim every branch: Branch { result.has(branch) == @has(branch) }

  var found = List<Branch>()
  found.reserve(@count)

  // In a wide search each link is a cache miss, which costs as much as reading 32 records in order.
  if @count >= @records.size / 32 {
    for number, record in @records {
      invariant found.size == @records[..number].count(other => other.serial != spare)
      invariant have_different_ages(found)
      invariant every branch: Branch {
        found.has(branch) == (@has(branch) and branch.record < number)
      }

      if record.serial != spare { found.push(Branch { record: number, serial: record.serial }) }
    }
  } else {
    var number = @leftmost
    for at in 0..@count {
      invariant number == @roster.in_row(at, @count) and found.size == at
      invariant have_different_ages(found)
      invariant every branch: Branch {
        found.has(branch) == (@has(branch) and @roster.position(branch.record) < at)
      }

      found.push(Branch { record: number, serial: @records[number].serial })
      number = @records[number].right
    }
  }

  found
}

pub fn sort_earliest_first(edit branches: [Branch]) {
  claim every branch: Branch { branches.has(branch) == (old branches).has(branch) }
  claim if have_different_ages(old branches) { is_earliest_first(branches) }

  branches.sort_by_int(branch => branch.serial)
}

// The claims are written in terms of these definitions, which are never compiled.

// Every record's number: the row from left to right, and then the spare ones in the order that they
// will be used. `positions` says where each number is in that list.
spec data Roster { numbers: List<Int>, positions: List<Int> }

spec fn Roster.position(self, number: Int) -> Int { @positions.get(number) else -1 }

spec fn Roster.number(self, position: Int) -> Int { @numbers.get(position) else @numbers.size }

spec fn Roster.in_row(self, position: Int, count: Int) -> Int {
  if 0 <= position < count { @number(position) } else { no_record }
}

spec fn Roster.lists_each_once(self, size: Int) -> Bool {
  @numbers.size == size == @positions.size
    and (every at, number in @numbers { 0 <= number < size and @positions[number] == at })
    and (every number, at in @positions { 0 <= at < size and @numbers[at] == number })
}

spec fn Roster.has_links(self, number: Int, record: Record, count: Int) -> Bool {
  at = @position(number)
  if at >= count { return record.right == @number(at + 1) }
  record.left == @in_row(at - 1, count) and record.right == @in_row(at + 1, count)
}

spec fn Roster.with_another(self) -> Roster {
  Roster { numbers: @numbers + [@numbers.size], positions: @positions + [@numbers.size] }
}

// One number has moved to another position, and those in between have closed up.
spec fn Roster.moved(self, from: Int, to: Int) -> Roster {
  Roster {
    numbers: range_list(0, @numbers.size).map(at => @number(after_move(at, to, from))),
    positions: @positions.map(at => after_move(at, from, to)),
  }
}

spec fn after_move(at: Int, from: Int, to: Int) -> Int {
  if at == from { to } else { at - Int(from < at <= to) + Int(to <= at < from) }
}

// Where a live branch stands in the row, counting from the left.
pub spec fn Branches.position(self, branch: Branch) -> Int { @roster.position(branch.record) }

// That's the branch at this position, or none if the row doesn't reach there.
pub spec fn Branches.is_at(self, found: Branch?, position: Int) -> Bool {
  if found is some(branch) {
    @has(branch) and @position(branch) == position
  } else {
    position == -1 or position == @count
  }
}

pub spec fn Branch.is_older_than(self, other: Branch) -> Bool { @serial < other.serial }

pub spec fn have_different_ages(branches: [Branch]) -> Bool {
  every at, branch in branches {
    every earlier in 0..at { branches[earlier].serial != branch.serial }
  }
}

// Each is older than all those after it, so none appears twice.
pub spec fn is_earliest_first(branches: [Branch]) -> Bool {
  every at, branch in branches {
    every earlier in 0..at { branches[earlier].is_older_than(branch) }
  }
}

// The branch's top frame, or the ground if the table doesn't have it.
pub spec fn Branches.top(self, branch: Branch) -> Int {
  if @records.get(branch.record) is some(record) and record.serial == branch.serial {
    record.stack.top
  } else {
    ground
  }
}

pub spec fn Branches.keeps_others(self, before: Branches, changed: Branch) -> Bool {
  every other: Branch {
    other == changed or @has(other) == before.has(other) and @top(other) == before.top(other)
  }
}

// How many branches have this frame as their top.
pub spec fn Branches.count_on(self, frame: Int) -> Int {
  @records.count(record => is_on(record, frame))
}

// The same, leaving out the live branches that are listed.
pub spec fn Branches.count_unlisted_on(self, listed: [Branch], frame: Int) -> Int {
  opaque
  range_list(0, @records.size).count(number => @is_unlisted_on(listed, number, frame))
}

spec fn Branches.is_unlisted_on(self, listed: [Branch], number: Int, frame: Int) -> Bool {
  0 <= number < @records.size
    and is_on(@records[number], frame)
    and every branch in listed { branch.record != number }
}

spec fn is_on(record: Record, frame: Int) -> Bool {
  record.serial != spare and record.stack.top == frame
}

// Each branch is on a live frame or the ground, and knows its depth.
pub spec fn Branches.stand_in(self, tree: Tree) -> Bool {
  every record in @records {
    if record.serial != spare {
      tree.is_top(record.stack.top) and record.stack.depth == tree.depth(record.stack.top)
    }
  }
}

pub proof fn is_counted(branches: Branches, branch: Branch) {
  require branches.has(branch)
  claim branches.count_on(branches.top(branch)) >= 1
}

pub proof fn others_are_counted(branches: Branches, branch: Branch, frame: Int) {
  require frame != ground
  claim (branches.count_on(frame) > Int(branches.top(branch) == frame))
    == any other: Branch { other != branch and branches.top(other) == frame }

  others = if branches.has(branch) {
    branches.records.with_item_at(branch.record, Record {
      ..branches.records[branch.record],
      serial: spare,
    })
  } else {
    branches.records
  }

  prove others.count(record => is_on(record, frame))
    == branches.count_on(frame) - Int(branches.top(branch) == frame)
  count_range(others, record => is_on(record, frame))
  if others.find_where(record => is_on(record, frame)) is some(record) {
    found = Branch { record, serial: others[record].serial }
    prove found != branch and branches.top(found) == frame
  } else {
    prove every other: Branch { other == branch or branches.top(other) != frame } by {
      if branches.has(other) { prove others[other.record] == branches.records[other.record] }
    }
  }
}

// A frame that only `branch` was on has a new offset, and the branch has followed it there.
pub proof fn still_stand_in(
  before: Branches,
  after: Branches,
  branch: Branch,
  old_tree: Tree,
  tree: Tree,
) {
  spec top = before.top(branch)
  spec frame = after.top(branch)

  require before.stand_in(old_tree), before.has(branch), after.has(branch)
  require before.count_on(top) == 1
  require after.records == before.records.with_item_at(branch.record, after.records[branch.record])
  require after.records[branch.record].stack.depth == before.records[branch.record].stack.depth
  require tree.is_top(frame), tree.depth(frame) == old_tree.depth(top)
  require every other: Frame {
    if other != top and old_tree.is_top(other) {
      tree.is_top(other) and tree.depth(other) == old_tree.depth(other)
    }
  }

  claim after.stand_in(tree)
}

// Frames have been freed, but none that a branch is on.
pub proof fn stand_in_what_is_left(branches: Branches, old_tree: Tree, tree: Tree) {
  require branches.stand_in(old_tree), tree.depth(ground) == old_tree.depth(ground)
  require every frame in 1..old_tree.end() {
    if branches.count_on(frame) >= 1 {
      tree.has(frame) and tree.node(frame) == old_tree.node(frame)
    }
  }

  claim branches.stand_in(tree)
}

pub proof fn all_are_counted(branches: Branches, frame: Int) {
  require frame != ground
  claim (branches.count_on(frame) > 0) == any branch: Branch { branches.top(branch) == frame }

  others_are_counted(branches, Branch { record: branches.records.size, serial: 0 }, frame)
}

pub proof fn before_listing(branches: Branches) {
  claim every frame: Frame {
    branches.count_unlisted_on([], frame) == branches.count_on(frame)
  }
}

pub proof fn after_listing(branches: Branches, listed: [Branch], branch: Branch) {
  require branches.has(branch), every other in listed { branches.has(other) }
  claim every frame: Frame {
    0
      <= branches.count_unlisted_on(listed + [branch], frame)
      == branches.count_unlisted_on(listed, frame)
        - Int(not listed.has(branch) and branches.top(branch) == frame)
  } by {
    count_differs_at(
      range_list(0, branches.records.size),
      branch.record,
      number => branches.is_unlisted_on(listed + [branch], number, frame),
      number => branches.is_unlisted_on(listed, number, frame),
    )
  }
}

pub proof fn unlisted_are_counted(branches: Branches, listed: [Branch], frame: Int) {
  require frame != ground, every branch in listed { branches.has(branch) }
  claim (branches.count_unlisted_on(listed, frame) > 0)
    == any other: Branch { not listed.has(other) and branches.top(other) == frame }

  numbers = range_list(0, branches.records.size)
  unfold branches.count_unlisted_on(listed, frame)
  count_range(numbers, number => branches.is_unlisted_on(listed, number, frame))
  if numbers.find_where(number => branches.is_unlisted_on(listed, number, frame)) is some(record) {
    found = Branch { record, serial: branches.records[record].serial }
    prove not listed.has(found) and branches.top(found) == frame
  } else {
    prove every other: Branch { listed.has(other) or branches.top(other) != frame } by {
      if branches.has(other) {
        prove not branches.is_unlisted_on(listed, numbers[other.record], frame)
      }
    }
  }
}
