// The table of live branches, and the handles that refer to them.
import ./frames { Frame, ground }
import ./tree { Tree }

part definitions/branches, proofs/branches

// A handle to one stack in a Region. A copy of it refers to the same branch, and only `fork` makes
// another. Nothing ties it to its region, so use it only with the one that it came from.
pub type Branch { record: Int, serial: Serial }

Branch is Equal

pub data Stack { top: Frame, depth: Size }

// A serial number is never given out twice, so an old handle can't match a reused record.
type Serial = Int where it >= 0

// What a spare record has in place of a serial number, so that no handle matches it.
const spare = -1

// What's beyond each end of the row.
const no_record = -1

// A live record is linked to its neighbors in the row. A spare one's `right` is the next spare one.
type Record { serial: Int, stack: Stack, left: Int, right: Int }

// The live branches stand in a row. Each is added beside another or at the left end, and none ever
// moves past another. The links are in the records, so `remove` does without allocating.
pub type Branches {
  records: List<Record> = [],
  leftmost: Int = no_record,
  first_spare: Int = 0,  // The list of spare records ends with the one that would be pushed next.
  next_serial: Serial = 0,
  pub readonly count: Int = 0,
  roster: ProofOnly<Roster> = proof_only(Roster { numbers: [], positions: [] }),
}
  claim every record in @records { spare <= record.serial < @next_serial }
  claim every number, record in @records {
    every earlier in 0..number {
      record.serial == spare or @records[earlier].serial != record.serial
    }
  }
  // No record is ever lost: the roster has each just once, and those after `count` are spare.
  claim @count == @records.count(record => record.serial != spare)
  claim @roster.lists_each_once(@records.size)
  claim every number, record in @records {
    (record.serial == spare) == (@roster.position(number) >= @count)
  }
  // The links follow the roster.
  claim @leftmost == @roster.in_row(0, @count) and @first_spare == @roster.number(@count)
  claim every number, record in @records { @roster.has_links(number, record, @count) }

pub fn Branches.new() -> Branches { Branches {} }

// How many records the table has, whether they're live or spare.
pub fn Branches.record_count(self) -> Size { @records.size }

pub fn Branches.has(self, branch: Branch) -> Bool {
  @records.get(branch.record) is some(record) and record.serial == branch.serial
}

pub fn Branches.stack(self, branch: Branch) -> edit Stack {
  if edit @records.get(branch.record) is some(record) and record.serial == branch.serial {
    return record.stack
  }

  panic("the region has no such branch")
}

// Adds a branch at the left end of the row.
pub fn Branches.add(edit self, stack: Stack) -> Branch { @add_after(no_record, stack) }

pub fn Branches.add_left_of(edit self, neighbor: Branch, stack: Stack) -> Branch {
  require @has(neighbor)

  @add_after(@records[neighbor.record].left, stack)
}

pub fn Branches.add_right_of(edit self, neighbor: Branch, stack: Stack) -> Branch {
  require @has(neighbor)

  @add_after(neighbor.record, stack)
}

inline fn Branches.add_after(edit self, left: Int, stack: Stack) -> Branch {
  proved require left == no_record or 0 <= @roster.position(left) < @count
  claim @keeps_others(old self, result)
  claim every frame: Int {
    @count_on(frame) == (old self).count_on(frame) + Int(frame == stack.top)
  }

  branch = Branch { record: @first_spare, serial: @next_serial }
  right = if edit @records.get(left) is some(record) {
    replace(edit record.right, branch.record)
  } else {
    replace(edit @leftmost, branch.record)
  }

  if edit @records.get(right) is some(record) { record.left = branch.record }
  added = Record { serial: @next_serial, stack, left, right }
  if edit @records.get(branch.record) is some(record) {
    @first_spare = replace(edit record, added).right
  } else {
    @records.push(added)
    @first_spare = @records.size
    @roster = proof_only(@roster.with_another())
  }

  @roster = proof_only(@roster.moved(@count, @roster.position(left) + 1))
  @next_serial += 1
  @count += 1
  branch
}

pub fn Branches.remove(edit self, branch: Branch) -> Stack {
  claim @keeps_others(old self, branch)
  claim every frame: Int {
    @count_on(frame) == (old self).count_on(frame) - Int(frame == result.top)
  }

  stack = @stack(branch)
  Record { left, right, .. } = @records[branch.record]
  @records[branch.record].serial = spare
  @records[branch.record].right = @first_spare
  @first_spare = branch.record
  if edit @records.get(left) is some(record) { record.right = right } else { @leftmost = right }
  if edit @records.get(right) is some(record) { record.left = left }
  @count -= 1
  @roster = proof_only(@roster.moved(@roster.position(branch.record), @count))
  stack
}

pub fn Branches.left_of(self, branch: Branch) -> Branch? {
  require @has(branch)
  claim @is_at(result, @position(branch) - 1)

  @branch_in(@records[branch.record].left)
}

pub fn Branches.right_of(self, branch: Branch) -> Branch? {
  require @has(branch)
  claim @is_at(result, @position(branch) + 1)

  @branch_in(@records[branch.record].right)
}

fn Branches.branch_in(self, number: Int) -> Branch? {
  Branch { record: number, serial: (try @records.get(number)).serial }
}

// The live branches, in no particular order.
pub fn Branches.list(self) -> List<Branch> {
  claim result.size == @count and have_different_ages(result)
  claim every branch: Branch { result.has(branch) == @has(branch) }

  var found = List<Branch>()
  found.reserve(@count)

  // In a wide search each link is a cache miss, which costs as much as reading 32 records in order.
  if @count >= @records.size / 32 {
    for number, record in @records {
      invariant found.size == @records[..number].count(other => other.serial != spare)
      invariant have_different_ages(found)
      invariant every branch: Branch {
        found.has(branch) == (@has(branch) and branch.record < number)
      }

      if record.serial != spare { found.push(Branch { record: number, serial: record.serial }) }
    }
  } else {
    var number = @leftmost
    for at in 0..@count {
      invariant number == @roster.in_row(at, @count) and found.size == at
      invariant have_different_ages(found)
      invariant every branch: Branch {
        found.has(branch) == (@has(branch) and @roster.position(branch.record) < at)
      }

      found.push(Branch { record: number, serial: @records[number].serial })
      number = @records[number].right
    }
  }

  found
}

pub fn sort_earliest_first(edit branches: [Branch]) {
  claim every branch: Branch { branches.has(branch) == (old branches).has(branch) }
  claim if have_different_ages(old branches) { is_earliest_first(branches) }

  // A family is often just one branch, and setting up a sort would be a tenth of its cost.
  if branches.size > 1 { branches.sort_by_int(branch => branch.serial) }
}
