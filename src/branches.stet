// The table of live branches, and the handles that refer to them.
import ./frames { Frame, ground }
import ./tree { Tree }

// A handle to one stack in a Region. A copy of it refers to the same branch, and only `fork` makes
// another. Nothing ties it to its region, so use it only with the one that it came from.
pub type Branch { slot: Size, serial: Serial }

Branch is Equal

pub data Stack { top: Frame, depth: Size }

// A serial number is never given out twice, so an old handle can't match a slot that's been reused.
type Serial = Int where it >= 0

// What a vacant slot has in place of a serial number, so that no handle matches it.
const vacant = -1

// `position` is where the table's roster lists this slot.
type Slot { serial: Int, stack: Stack, position: Size }

pub type Branches {
  slots: List<Slot> = [],

  // Every slot's number, with the live ones first. So `remove` does without allocating, and the
  // live branches can be visited without a step for each one that has been dropped.
  roster: List<Size> = [],

  next_serial: Serial = 0,
  pub readonly count: Size = 0,
}
  claim every slot in @slots { vacant <= slot.serial < @next_serial }
  claim every number, slot in @slots {
    every earlier in 0..number {
      slot.serial == vacant or @slots[earlier].serial != slot.serial
    }
  }
  // No slot is ever lost: the roster has each just once, and those after `count` are vacant.
  claim @count <= @roster.size == @slots.size
  claim every at, number in @roster { number < @slots.size and @slots[number].position == at }
  claim every number, slot in @slots {
    slot.position < @roster.size
      and @roster[slot.position] == number
      and (slot.serial == vacant) == (slot.position >= @count)
  }

pub fn Branches.new() -> Branches { Branches {} }

// How many slots the table has, whether they're live or vacant.
pub fn Branches.record_count(self) -> Size { @slots.size }

pub fn Branches.has(self, branch: Branch) -> Bool {
  @slots.get(branch.slot) is some(slot) and slot.serial == branch.serial
}

pub fn Branches.stack(self, branch: Branch) -> edit Stack {
  if edit @slots.get(branch.slot) is some(slot) and slot.serial == branch.serial {
    return slot.stack
  }

  panic("the region has no such branch")
}

// Whether the table has given out this handle's serial number, and so never will again.
pub spec fn Branches.has_issued(self, branch: Branch) -> Bool { branch.serial < @next_serial }

pub fn Branches.add(edit self, stack: Stack) -> Branch {
  slot = Slot { serial: @next_serial, stack, position: @count }
  if @count < @roster.size {
    @slots[@roster[@count]] = slot
  } else {
    @roster.push(@slots.size)
    @slots.push(slot)
  }

  branch = Branch { slot: @roster[@count], serial: @next_serial }
  @next_serial += 1
  @count += 1
  branch
}

pub fn Branches.remove(edit self, branch: Branch) -> Stack {
  stack = @stack(branch)
  @count -= 1

  // The slot changes places in the roster with the last live one. `swap` would read it first,
  // which is a cache miss in a wide search.
  position = @slots[branch.slot].position
  last = @roster[@count]
  @roster[position] = last
  @roster[@count] = branch.slot
  @slots[last].position = position
  @slots[branch.slot].position = @count
  @slots[branch.slot].serial = vacant
  stack
}

// The live branches, in no particular order.
pub fn Branches.list(self) -> List<Branch> {
  claim result.size == @count and have_different_ages(result)
  claim every branch: Branch { result.has(branch) == @has(branch) }

  @roster[..@count].map(slot => Branch { slot, serial: @slots[slot].serial })
}

pub fn sort_earliest_first(edit branches: [Branch]) {
  claim every branch: Branch { branches.has(branch) == (old branches).has(branch) }
  claim if have_different_ages(old branches) { is_earliest_first(branches) }

  branches.sort_by_int(branch => branch.serial)
}

// The claims are written in terms of these definitions, which are never compiled.

pub spec fn Branch.is_older_than(self, other: Branch) -> Bool { @serial < other.serial }

pub spec fn have_different_ages(branches: [Branch]) -> Bool {
  every at, branch in branches {
    every earlier in 0..at { branches[earlier].serial != branch.serial }
  }
}

// Each is older than all those after it, so none appears twice.
pub spec fn is_earliest_first(branches: [Branch]) -> Bool {
  every at, branch in branches {
    every earlier in 0..at { branches[earlier].is_older_than(branch) }
  }
}

// The branch's top frame, or the ground if the table doesn't have it.
pub spec fn Branches.top(self, branch: Branch) -> Int {
  if @slots.get(branch.slot) is some(slot) and slot.serial == branch.serial {
    slot.stack.top
  } else {
    ground
  }
}

pub spec fn Branches.keeps_others(self, before: Branches, changed: Branch) -> Bool {
  every other: Branch {
    other == changed or @has(other) == before.has(other) and @top(other) == before.top(other)
  }
}

// How many branches have this frame as their top.
pub spec fn Branches.count_on(self, frame: Int) -> Int { @slots.count(slot => is_on(slot, frame)) }

// The same, leaving out the live branches that are listed.
pub spec fn Branches.count_unlisted_on(self, listed: [Branch], frame: Int) -> Int {
  opaque
  range_list(0, @slots.size).count(number => @is_unlisted_on(listed, number, frame))
}

spec fn Branches.is_unlisted_on(self, listed: [Branch], number: Int, frame: Int) -> Bool {
  0 <= number < @slots.size
    and is_on(@slots[number], frame)
    and every branch in listed { branch.slot != number }
}

spec fn is_on(slot: Slot, frame: Int) -> Bool { slot.serial != vacant and slot.stack.top == frame }

// Each branch is on a live frame or the ground, and knows its depth.
pub spec fn Branches.stand_in(self, tree: Tree) -> Bool {
  every slot in @slots {
    if slot.serial != vacant {
      tree.is_top(slot.stack.top) and slot.stack.depth == tree.depth(slot.stack.top)
    }
  }
}

pub proof fn is_counted(branches: Branches, branch: Branch) {
  require branches.has(branch)
  claim branches.count_on(branches.top(branch)) >= 1
}

pub proof fn others_are_counted(branches: Branches, branch: Branch, frame: Int) {
  require frame != ground
  claim (branches.count_on(frame) > Int(branches.top(branch) == frame))
    == any other: Branch { other != branch and branches.top(other) == frame }

  others = if branches.has(branch) {
    branches.slots.with_item_at(branch.slot, Slot { ..branches.slots[branch.slot], serial: vacant })
  } else {
    branches.slots
  }

  prove others.count(slot => is_on(slot, frame))
    == branches.count_on(frame) - Int(branches.top(branch) == frame)
  count_range(others, slot => is_on(slot, frame))
  if others.find_where(slot => is_on(slot, frame)) is some(slot) {
    found = Branch { slot, serial: others[slot].serial }
    prove found != branch and branches.top(found) == frame
  } else {
    prove every other: Branch { other == branch or branches.top(other) != frame } by {
      if branches.has(other) { prove others[other.slot] == branches.slots[other.slot] }
    }
  }
}

// A frame that only `branch` was on has a new offset, and the branch has followed it there.
pub proof fn still_stand_in(
  before: Branches,
  after: Branches,
  branch: Branch,
  old_tree: Tree,
  tree: Tree,
) {
  spec top = before.top(branch)
  spec frame = after.top(branch)

  require before.stand_in(old_tree), before.has(branch), after.has(branch)
  require before.count_on(top) == 1
  require after.slots == before.slots.with_item_at(branch.slot, after.slots[branch.slot])
  require after.slots[branch.slot].stack.depth == before.slots[branch.slot].stack.depth
  require tree.is_top(frame), tree.depth(frame) == old_tree.depth(top)
  require every other: Frame {
    if other != top and old_tree.is_top(other) {
      tree.is_top(other) and tree.depth(other) == old_tree.depth(other)
    }
  }

  claim after.stand_in(tree)
}

pub proof fn all_are_counted(branches: Branches, frame: Int) {
  require frame != ground
  claim (branches.count_on(frame) > 0) == any branch: Branch { branches.top(branch) == frame }

  others_are_counted(branches, Branch { slot: branches.slots.size, serial: 0 }, frame)
}

pub proof fn after_listing(branches: Branches, listed: [Branch], branch: Branch) {
  require branches.has(branch), every other in listed { branches.has(other) }
  claim every frame: Frame {
    0
      <= branches.count_unlisted_on(listed + [branch], frame)
      == branches.count_unlisted_on(listed, frame)
        - Int(not listed.has(branch) and branches.top(branch) == frame)
  } by {
    count_differs_at(
      range_list(0, branches.slots.size),
      branch.slot,
      number => branches.is_unlisted_on(listed + [branch], number, frame),
      number => branches.is_unlisted_on(listed, number, frame),
    )
  }
}

pub proof fn unlisted_are_counted(branches: Branches, listed: [Branch], frame: Int) {
  require frame != ground, every branch in listed { branches.has(branch) }
  claim (branches.count_unlisted_on(listed, frame) > 0)
    == any other: Branch { not listed.has(other) and branches.top(other) == frame }

  numbers = range_list(0, branches.slots.size)
  unfold branches.count_unlisted_on(listed, frame)
  count_range(numbers, number => branches.is_unlisted_on(listed, number, frame))
  if numbers.find_where(number => branches.is_unlisted_on(listed, number, frame)) is some(slot) {
    found = Branch { slot, serial: branches.slots[slot].serial }
    prove not listed.has(found) and branches.top(found) == frame
  } else {
    prove every other: Branch { listed.has(other) or branches.top(other) != frame } by {
      if branches.has(other) {
        prove not branches.is_unlisted_on(listed, numbers[other.slot], frame)
      }
    }
  }
}
