// The terms that the branch table's claims use. None of this is compiled.
part of branches

// Whether the table has given out this handle's serial number, and so never will again.
pub spec fn Branches.has_issued(self, branch: Branch) -> Bool { branch.serial < @next_serial }

// Every record's number: the row from left to right, and then the spare ones in the order that they
// will be used. `positions` says where each number is in that list.
spec data Roster { numbers: List<Int>, positions: List<Int> }

spec fn Roster.position(self, number: Int) -> Int { @positions.get(number) else -1 }

spec fn Roster.number(self, position: Int) -> Int { @numbers.get(position) else @numbers.size }

spec fn Roster.in_row(self, position: Int, count: Int) -> Int {
  if 0 <= position < count { @number(position) } else { no_record }
}

spec fn Roster.lists_each_once(self, size: Int) -> Bool {
  @numbers.size == size == @positions.size
    and (every at, number in @numbers { 0 <= number < size and @positions[number] == at })
    and (every number, at in @positions { 0 <= at < size and @numbers[at] == number })
}

spec fn Roster.has_links(self, number: Int, record: Record, count: Int) -> Bool {
  at = @position(number)
  if at >= count { return record.right == @number(at + 1) }
  record.left == @in_row(at - 1, count) and record.right == @in_row(at + 1, count)
}

spec fn Roster.with_another(self) -> Roster {
  Roster { numbers: @numbers + [@numbers.size], positions: @positions + [@numbers.size] }
}

// One number has moved to another position, and those in between have closed up.
spec fn Roster.moved(self, from: Int, to: Int) -> Roster {
  Roster {
    numbers: range_list(0, @numbers.size).map(at => @number(after_move(at, to, from))),
    positions: @positions.map(at => after_move(at, from, to)),
  }
}

spec fn after_move(at: Int, from: Int, to: Int) -> Int {
  if at == from { to } else { at - Int(from < at <= to) + Int(to <= at < from) }
}

// Where a live branch stands in the row, counting from the left.
pub spec fn Branches.position(self, branch: Branch) -> Int { @roster.position(branch.record) }

// That's the branch at this position, or none if the row doesn't reach there.
pub spec fn Branches.is_at(self, found: Branch?, position: Int) -> Bool {
  if found is some(branch) {
    @has(branch) and @position(branch) == position
  } else {
    position == -1 or position == @count
  }
}

pub spec fn Branch.is_older_than(self, other: Branch) -> Bool { @serial < other.serial }

pub spec fn have_different_ages(branches: [Branch]) -> Bool {
  every at, branch in branches {
    every earlier in 0..at { branches[earlier].serial != branch.serial }
  }
}

// Each is older than all those after it, so none appears twice.
pub spec fn is_earliest_first(branches: [Branch]) -> Bool {
  every at, branch in branches {
    every earlier in 0..at { branches[earlier].is_older_than(branch) }
  }
}

// The branch's top frame, or the ground if the table doesn't have it.
pub spec fn Branches.top(self, branch: Branch) -> Int {
  if @records.get(branch.record) is some(record) and record.serial == branch.serial {
    record.stack.top
  } else {
    ground
  }
}

pub spec fn Branches.keeps_others(self, before: Branches, changed: Branch) -> Bool {
  every other: Branch {
    other == changed or @has(other) == before.has(other) and @top(other) == before.top(other)
  }
}

// How many branches have this frame as their top.
pub spec fn Branches.count_on(self, frame: Int) -> Int {
  @records.count(record => is_on(record, frame))
}

// The same, leaving out the live branches that are listed.
pub spec fn Branches.count_unlisted_on(self, listed: [Branch], frame: Int) -> Int {
  opaque
  range_list(0, @records.size).count(number => @is_unlisted_on(listed, number, frame))
}

spec fn Branches.is_unlisted_on(self, listed: [Branch], number: Int, frame: Int) -> Bool {
  0 <= number < @records.size
    and is_on(@records[number], frame)
    and every branch in listed { branch.record != number }
}

spec fn is_on(record: Record, frame: Int) -> Bool {
  record.serial != spare and record.stack.top == frame
}

// Each branch is on a live frame or the ground, and knows its depth.
pub spec fn Branches.stand_in(self, tree: Tree) -> Bool {
  every record in @records {
    if record.serial != spare {
      tree.is_top(record.stack.top) and record.stack.depth == tree.depth(record.stack.top)
    }
  }
}
