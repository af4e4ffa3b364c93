// The table of live branches, and the handles that refer to them.
import ./frames { Frame, ground }
import ./tree { Tree }

// A handle to one stack in a Region. A copy of it refers to the same branch, and only `fork` makes
// another. Nothing ties it to its region, so use it only with the one that it came from.
pub type Branch { slot: Int, serial: Serial }

Branch is Equal

pub data Stack { top: Frame, depth: Size }

// A serial number is never given out twice, so an old handle can't match a slot that's been reused.
type Serial = Int where it >= 0

// What a vacant slot has in place of a serial number, so that no handle matches it.
const vacant = -1

// What's beyond each end of the row.
const no_slot = -1

// A live slot is linked to its neighbors in the row. A vacant one's `right` is the next vacant one.
type Slot { serial: Int, stack: Stack, left: Int, right: Int }

// The live branches stand in a row. Each is added beside another or at the left end, and none ever
// moves past another. The links are in the slots, so `remove` does without allocating.
pub type Branches {
  slots: List<Slot> = [],
  leftmost: Int = no_slot,
  first_vacant: Int = 0,  // The list of vacant slots ends with the one that would be pushed next.
  next_serial: Serial = 0,
  pub readonly count: Int = 0,
  roster: ProofOnly<Roster> = proof_only(Roster { numbers: [], positions: [] }),
}
  claim every slot in @slots { vacant <= slot.serial < @next_serial }
  claim every number, slot in @slots {
    every earlier in 0..number {
      slot.serial == vacant or @slots[earlier].serial != slot.serial
    }
  }
  // No slot is ever lost: the roster has each just once, and those after `count` are vacant.
  claim @count == @slots.count(slot => slot.serial != vacant)
  claim @roster.lists_each_once(@slots.size)
  claim every number, slot in @slots {
    (slot.serial == vacant) == (@roster.position(number) >= @count)
  }
  // The links follow the roster.
  claim @leftmost == @roster.in_row(0, @count) and @first_vacant == @roster.number(@count)
  claim every number, slot in @slots { @roster.has_links(number, slot, @count) }

pub fn Branches.new() -> Branches { Branches {} }

// How many slots the table has, whether they're live or vacant.
pub fn Branches.record_count(self) -> Size { @slots.size }

pub fn Branches.has(self, branch: Branch) -> Bool {
  @slots.get(branch.slot) is some(slot) and slot.serial == branch.serial
}

pub fn Branches.stack(self, branch: Branch) -> edit Stack {
  if edit @slots.get(branch.slot) is some(slot) and slot.serial == branch.serial {
    return slot.stack
  }

  panic("the region has no such branch")
}

// Whether the table has given out this handle's serial number, and so never will again.
pub spec fn Branches.has_issued(self, branch: Branch) -> Bool { branch.serial < @next_serial }

// Adds a branch at the left end of the row.
pub fn Branches.add(edit self, stack: Stack) -> Branch { @add_after(no_slot, stack) }

pub fn Branches.add_left_of(edit self, neighbor: Branch, stack: Stack) -> Branch {
  require @has(neighbor)

  @add_after(@slots[neighbor.slot].left, stack)
}

pub fn Branches.add_right_of(edit self, neighbor: Branch, stack: Stack) -> Branch {
  require @has(neighbor)

  @add_after(neighbor.slot, stack)
}

inline fn Branches.add_after(edit self, left: Int, stack: Stack) -> Branch {
  proved require left == no_slot or 0 <= @roster.position(left) < @count
  claim @keeps_others(old self, result)
  claim every frame: Int {
    @count_on(frame) == (old self).count_on(frame) + Int(frame == stack.top)
  }

  branch = Branch { slot: @first_vacant, serial: @next_serial }
  right = if edit @slots.get(left) is some(slot) {
    replace(edit slot.right, branch.slot)
  } else {
    replace(edit @leftmost, branch.slot)
  }

  if edit @slots.get(right) is some(slot) { slot.left = branch.slot }
  added = Slot { serial: @next_serial, stack, left, right }
  if edit @slots.get(branch.slot) is some(slot) {
    @first_vacant = replace(edit slot, added).right
  } else {
    @slots.push(added)
    @first_vacant = @slots.size
    @roster = proof_only(@roster.with_another())
  }

  @roster = proof_only(@roster.moved(@count, @roster.position(left) + 1))
  @next_serial += 1
  @count += 1
  branch
}

pub fn Branches.remove(edit self, branch: Branch) -> Stack {
  claim @keeps_others(old self, branch)
  claim every frame: Int {
    @count_on(frame) == (old self).count_on(frame) - Int(frame == result.top)
  }

  stack = @stack(branch)
  Slot { left, right, .. } = @slots[branch.slot]
  @slots[branch.slot].serial = vacant
  @slots[branch.slot].right = @first_vacant
  @first_vacant = branch.slot
  if edit @slots.get(left) is some(slot) { slot.right = right } else { @leftmost = right }
  if edit @slots.get(right) is some(slot) { slot.left = left }
  @count -= 1
  @roster = proof_only(@roster.moved(@roster.position(branch.slot), @count))
  stack
}

pub fn Branches.left_of(self, branch: Branch) -> Branch? {
  require @has(branch)
  claim @is_at(result, @position(branch) - 1)

  @branch_in(@slots[branch.slot].left)
}

pub fn Branches.right_of(self, branch: Branch) -> Branch? {
  require @has(branch)
  claim @is_at(result, @position(branch) + 1)

  @branch_in(@slots[branch.slot].right)
}

fn Branches.branch_in(self, number: Int) -> Branch? {
  Branch { slot: number, serial: (try @slots.get(number)).serial }
}

// The live branches, in no particular order.
pub fn Branches.list(self) -> List<Branch> {
  claim result.size == @count and have_different_ages(result)
  claim every branch: Branch { result.has(branch) == @has(branch) }

  var found = List<Branch>()
  found.reserve(@count)

  // In a wide search each link is a cache miss, which costs as much as reading 32 slots in order.
  if @count >= @slots.size / 32 {
    for number, slot in @slots {
      invariant found.size == @slots[..number].count(other => other.serial != vacant)
      invariant have_different_ages(found)
      invariant every branch: Branch {
        found.has(branch) == (@has(branch) and branch.slot < number)
      }

      if slot.serial != vacant { found.push(Branch { slot: number, serial: slot.serial }) }
    }
  } else {
    var number = @leftmost
    for at in 0..@count {
      invariant number == @roster.in_row(at, @count) and found.size == at
      invariant have_different_ages(found)
      invariant every branch: Branch {
        found.has(branch) == (@has(branch) and @roster.position(branch.slot) < at)
      }

      found.push(Branch { slot: number, serial: @slots[number].serial })
      number = @slots[number].right
    }
  }

  found
}

pub fn sort_earliest_first(edit branches: [Branch]) {
  claim every branch: Branch { branches.has(branch) == (old branches).has(branch) }
  claim if have_different_ages(old branches) { is_earliest_first(branches) }

  branches.sort_by_int(branch => branch.serial)
}

// The claims are written in terms of these definitions, which are never compiled.

// Every slot's number: the row from left to right, and then the vacant ones in the order that they
// will be used. `positions` says where each number is in that list.
spec data Roster { numbers: List<Int>, positions: List<Int> }

spec fn Roster.position(self, number: Int) -> Int { @positions.get(number) else -1 }

spec fn Roster.number(self, position: Int) -> Int { @numbers.get(position) else @numbers.size }

spec fn Roster.in_row(self, position: Int, count: Int) -> Int {
  if 0 <= position < count { @number(position) } else { no_slot }
}

spec fn Roster.lists_each_once(self, size: Int) -> Bool {
  @numbers.size == size == @positions.size
    and (every at, number in @numbers { 0 <= number < size and @positions[number] == at })
    and (every number, at in @positions { 0 <= at < size and @numbers[at] == number })
}

spec fn Roster.has_links(self, number: Int, slot: Slot, count: Int) -> Bool {
  at = @position(number)
  if at >= count { return slot.right == @number(at + 1) }
  slot.left == @in_row(at - 1, count) and slot.right == @in_row(at + 1, count)
}

spec fn Roster.with_another(self) -> Roster {
  Roster { numbers: @numbers + [@numbers.size], positions: @positions + [@numbers.size] }
}

// One number has moved to another position, and those in between have closed up.
spec fn Roster.moved(self, from: Int, to: Int) -> Roster {
  Roster {
    numbers: range_list(0, @numbers.size).map(at => @number(after_move(at, to, from))),
    positions: @positions.map(at => after_move(at, from, to)),
  }
}

spec fn after_move(at: Int, from: Int, to: Int) -> Int {
  if at == from { to } else { at - Int(from < at <= to) + Int(to <= at < from) }
}

// Where a live branch stands in the row, counting from the left.
pub spec fn Branches.position(self, branch: Branch) -> Int { @roster.position(branch.slot) }

// That's the branch at this position, or none if the row doesn't reach there.
pub spec fn Branches.is_at(self, found: Branch?, position: Int) -> Bool {
  if found is some(branch) {
    @has(branch) and @position(branch) == position
  } else {
    position == -1 or position == @count
  }
}

pub spec fn Branch.is_older_than(self, other: Branch) -> Bool { @serial < other.serial }

pub spec fn have_different_ages(branches: [Branch]) -> Bool {
  every at, branch in branches {
    every earlier in 0..at { branches[earlier].serial != branch.serial }
  }
}

// Each is older than all those after it, so none appears twice.
pub spec fn is_earliest_first(branches: [Branch]) -> Bool {
  every at, branch in branches {
    every earlier in 0..at { branches[earlier].is_older_than(branch) }
  }
}

// The branch's top frame, or the ground if the table doesn't have it.
pub spec fn Branches.top(self, branch: Branch) -> Int {
  if @slots.get(branch.slot) is some(slot) and slot.serial == branch.serial {
    slot.stack.top
  } else {
    ground
  }
}

pub spec fn Branches.keeps_others(self, before: Branches, changed: Branch) -> Bool {
  every other: Branch {
    other == changed or @has(other) == before.has(other) and @top(other) == before.top(other)
  }
}

// How many branches have this frame as their top.
pub spec fn Branches.count_on(self, frame: Int) -> Int { @slots.count(slot => is_on(slot, frame)) }

// The same, leaving out the live branches that are listed.
pub spec fn Branches.count_unlisted_on(self, listed: [Branch], frame: Int) -> Int {
  opaque
  range_list(0, @slots.size).count(number => @is_unlisted_on(listed, number, frame))
}

spec fn Branches.is_unlisted_on(self, listed: [Branch], number: Int, frame: Int) -> Bool {
  0 <= number < @slots.size
    and is_on(@slots[number], frame)
    and every branch in listed { branch.slot != number }
}

spec fn is_on(slot: Slot, frame: Int) -> Bool { slot.serial != vacant and slot.stack.top == frame }

// Each branch is on a live frame or the ground, and knows its depth.
pub spec fn Branches.stand_in(self, tree: Tree) -> Bool {
  every slot in @slots {
    if slot.serial != vacant {
      tree.is_top(slot.stack.top) and slot.stack.depth == tree.depth(slot.stack.top)
    }
  }
}

pub proof fn is_counted(branches: Branches, branch: Branch) {
  require branches.has(branch)
  claim branches.count_on(branches.top(branch)) >= 1
}

pub proof fn others_are_counted(branches: Branches, branch: Branch, frame: Int) {
  require frame != ground
  claim (branches.count_on(frame) > Int(branches.top(branch) == frame))
    == any other: Branch { other != branch and branches.top(other) == frame }

  others = if branches.has(branch) {
    branches.slots.with_item_at(branch.slot, Slot { ..branches.slots[branch.slot], serial: vacant })
  } else {
    branches.slots
  }

  prove others.count(slot => is_on(slot, frame))
    == branches.count_on(frame) - Int(branches.top(branch) == frame)
  count_range(others, slot => is_on(slot, frame))
  if others.find_where(slot => is_on(slot, frame)) is some(slot) {
    found = Branch { slot, serial: others[slot].serial }
    prove found != branch and branches.top(found) == frame
  } else {
    prove every other: Branch { other == branch or branches.top(other) != frame } by {
      if branches.has(other) { prove others[other.slot] == branches.slots[other.slot] }
    }
  }
}

// A frame that only `branch` was on has a new offset, and the branch has followed it there.
pub proof fn still_stand_in(
  before: Branches,
  after: Branches,
  branch: Branch,
  old_tree: Tree,
  tree: Tree,
) {
  spec top = before.top(branch)
  spec frame = after.top(branch)

  require before.stand_in(old_tree), before.has(branch), after.has(branch)
  require before.count_on(top) == 1
  require after.slots == before.slots.with_item_at(branch.slot, after.slots[branch.slot])
  require after.slots[branch.slot].stack.depth == before.slots[branch.slot].stack.depth
  require tree.is_top(frame), tree.depth(frame) == old_tree.depth(top)
  require every other: Frame {
    if other != top and old_tree.is_top(other) {
      tree.is_top(other) and tree.depth(other) == old_tree.depth(other)
    }
  }

  claim after.stand_in(tree)
}

// Frames have been freed, but none that a branch is on.
pub proof fn stand_in_what_is_left(branches: Branches, old_tree: Tree, tree: Tree) {
  require branches.stand_in(old_tree), tree.depth(ground) == old_tree.depth(ground)
  require every frame in 1..old_tree.end() {
    if branches.count_on(frame) >= 1 {
      tree.has(frame) and tree.node(frame) == old_tree.node(frame)
    }
  }

  claim branches.stand_in(tree)
}

pub proof fn all_are_counted(branches: Branches, frame: Int) {
  require frame != ground
  claim (branches.count_on(frame) > 0) == any branch: Branch { branches.top(branch) == frame }

  others_are_counted(branches, Branch { slot: branches.slots.size, serial: 0 }, frame)
}

pub proof fn before_listing(branches: Branches) {
  claim every frame: Frame {
    branches.count_unlisted_on([], frame) == branches.count_on(frame)
  }
}

pub proof fn after_listing(branches: Branches, listed: [Branch], branch: Branch) {
  require branches.has(branch), every other in listed { branches.has(other) }
  claim every frame: Frame {
    0
      <= branches.count_unlisted_on(listed + [branch], frame)
      == branches.count_unlisted_on(listed, frame)
        - Int(not listed.has(branch) and branches.top(branch) == frame)
  } by {
    count_differs_at(
      range_list(0, branches.slots.size),
      branch.slot,
      number => branches.is_unlisted_on(listed + [branch], number, frame),
      number => branches.is_unlisted_on(listed, number, frame),
    )
  }
}

pub proof fn unlisted_are_counted(branches: Branches, listed: [Branch], frame: Int) {
  require frame != ground, every branch in listed { branches.has(branch) }
  claim (branches.count_unlisted_on(listed, frame) > 0)
    == any other: Branch { not listed.has(other) and branches.top(other) == frame }

  numbers = range_list(0, branches.slots.size)
  unfold branches.count_unlisted_on(listed, frame)
  count_range(numbers, number => branches.is_unlisted_on(listed, number, frame))
  if numbers.find_where(number => branches.is_unlisted_on(listed, number, frame)) is some(slot) {
    found = Branch { slot, serial: branches.slots[slot].serial }
    prove not listed.has(found) and branches.top(found) == frame
  } else {
    prove every other: Branch { listed.has(other) or branches.top(other) != frame } by {
      if branches.has(other) {
        prove not branches.is_unlisted_on(listed, numbers[other.slot], frame)
      }
    }
  }
}
