// The table of live branches, and the handles that refer to them.
import ./frames { Frame, ground }
import ./tree { Tree }

// A handle to one stack in a Region. A copy of it refers to the same branch, and only `fork` makes
// another. Nothing ties it to its region, so use it only with the one that it came from.
pub type Branch { slot: Size, serial: Int }

Branch is Equal

pub data Stack { top: Frame, depth: Size }

// A serial number is never given out twice, so an old handle can't match a slot that's been reused.
// The vacant slots form a list, which lets `remove` do without allocating.
type Slot = live(Int, Stack) | vacant(Size?)

pub type Branches {
  slots: List<Slot> = [],
  first_vacant: Size? = none,
  next_serial: Int = 0,
  pub readonly count: Size = 0,
  vacancies: ProofOnly<List<Size>> = proof_only([]),  // The vacant list, from its end to its start.
}
  claim every slot in @slots {
    if slot is :live(serial, _) { serial < @next_serial }
  }
  // No slot is ever lost: the vacant list has one for each that no branch is using.
  claim @count + @vacancies.size == @slots.size
  claim @first_vacant == @vacancies.last()
  claim every at, slot in @vacancies {
    slot < @slots.size and @slots[slot] is :vacant(next) and next == @vacancies.get(at - 1)
  }
  claim every at, slot in @vacancies {
    every earlier in 0..at { @vacancies[earlier] != slot }
  }

pub fn Branches.new() -> Branches { Branches {} }

// How many slots the table has, whether they're live or vacant.
pub fn Branches.record_count(self) -> Size { @slots.size }

pub fn Branches.has(self, branch: Branch) -> Bool {
  @slots.get(branch.slot) is some(:live(serial, _)) and serial == branch.serial
}

pub fn Branches.stack(self, branch: Branch) -> edit Stack {
  if edit @slots.get(branch.slot) is some(:live(serial, stack)) and serial == branch.serial {
    return stack
  }

  panic("the region has no such branch")
}

// Whether the table has given out this handle's serial number, and so never will again.
pub spec fn Branches.has_issued(self, branch: Branch) -> Bool { branch.serial < @next_serial }

pub fn Branches.add(edit self, stack: Stack) -> Branch {
  branch = Branch { slot: @first_vacant else @slots.size, serial: @next_serial }
  if @first_vacant is none { @slots.push(:vacant(none)) }
  :vacant(next) = @slots[branch.slot] else panic("the vacant list only has vacant slots")
  @slots[branch.slot] = :live(branch.serial, stack)
  @first_vacant = next
  @vacancies = proof_only(@vacancies[..max(@vacancies.size - 1, 0)])
  @next_serial += 1
  @count += 1
  branch
}

pub fn Branches.remove(edit self, branch: Branch) -> Stack {
  stack = @stack(branch)
  @slots[branch.slot] = :vacant(@first_vacant)
  @first_vacant = branch.slot
  @vacancies = proof_only(@vacancies + [branch.slot])
  @count -= 1
  stack
}

// The claims are written in terms of these definitions, which are never compiled.

// The branch's top frame, or the ground if the table doesn't have it.
pub spec fn Branches.top(self, branch: Branch) -> Int {
  if @slots.get(branch.slot) is some(:live(serial, stack)) and serial == branch.serial {
    stack.top
  } else {
    ground
  }
}

pub spec fn Branches.keeps_others(self, before: Branches, changed: Branch) -> Bool {
  every other: Branch {
    other == changed or @has(other) == before.has(other) and @top(other) == before.top(other)
  }
}

// How many branches have this frame as their top.
pub spec fn Branches.count_on(self, frame: Int) -> Int { @slots.count(slot => is_on(slot, frame)) }

spec fn is_on(slot: Slot, frame: Int) -> Bool { slot is :live(_, stack) and stack.top == frame }

// Each branch is on a live frame or the ground, and knows its depth.
pub spec fn Branches.stand_in(self, tree: Tree) -> Bool {
  every slot in @slots {
    if slot is :live(_, stack) {
      tree.is_top(stack.top) and stack.depth == tree.depth(stack.top)
    }
  }
}

pub proof fn is_counted(branches: Branches, branch: Branch) {
  require branches.has(branch)
  claim branches.count_on(branches.top(branch)) >= 1
}

pub proof fn others_are_counted(branches: Branches, branch: Branch, frame: Int) {
  require frame != ground
  claim (branches.count_on(frame) > Int(branches.top(branch) == frame))
    == any other: Branch { other != branch and branches.top(other) == frame }

  others = if branches.has(branch) {
    branches.slots.with_item_at(branch.slot, :vacant(none))
  } else {
    branches.slots
  }

  prove others.count(slot => is_on(slot, frame))
    == branches.count_on(frame) - Int(branches.top(branch) == frame)
  count_range(others, slot => is_on(slot, frame))
  if others.find_where(slot => is_on(slot, frame)) is some(slot)
      and others[slot] is :live(serial, _) {
    found = Branch { slot, serial }
    prove found != branch and branches.top(found) == frame
  } else {
    prove every other: Branch { other == branch or branches.top(other) != frame } by {
      if branches.has(other) { prove others[other.slot] == branches.slots[other.slot] }
    }
  }
}

pub proof fn all_are_counted(branches: Branches, frame: Int) {
  require frame != ground
  claim (branches.count_on(frame) > 0) == any branch: Branch { branches.top(branch) == frame }

  others_are_counted(branches, Branch { slot: branches.slots.size, serial: 0 }, frame)
}
