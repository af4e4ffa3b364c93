test "a removed branch isn't mistaken for the one that takes its record" {
  var branches = Branches.new()
  first = branches.add(Stack { top: 8, depth: 1 })
  expect branches.remove(first).top == 8
  second = branches.add(Stack { top: 16, depth: 2 })
  expect second.record == first.record
  expect branches.has(second) and not branches.has(first)
}

test "a steady turnover of branches needs no more records" {
  var branches = Branches.new()
  for _ in 0..100 {
    added = List.filled_by(3, _ => branches.add(Stack { top: 0, depth: 0 }))
    for branch in added { _ = branches.remove(branch) }
  }

  expect branches.records.size == 3 and branches.count == 0
}

// A step's number picks one of the live branches.
type Step = add | add_left_of(u8) | add_right_of(u8) | remove(u8)

// With many spare records, `list` follows the row. With few, it reads the whole table.
test "the row keeps its order, however many records are spare" (steps: List<Step>) {
  stack = Stack { top: 0, depth: 0 }
  var branches = Branches.new(), row = List<Branch>()
  spare_count = each(0, 5, 40 * steps.size + 40)
  for branch in List.filled_by(spare_count, _ => branches.add(stack)) {
    _ = branches.remove(branch)
  }

  for step in steps {
    match step {
      :add_left_of(pick) if not row.is_empty() => {
        at = Int(pick) % row.size
        row.insert(at, branches.add_left_of(row[at], stack))
      }
      :add_right_of(pick) if not row.is_empty() => {
        at = Int(pick) % row.size
        row.insert(at + 1, branches.add_right_of(row[at], stack))
      }
      :remove(pick) if not row.is_empty() => _ = branches.remove(row.remove(Int(pick) % row.size))
      else => row.insert(0, branches.add(stack))
    }

    for at, branch in row {
      record = branches.records[branch.record]
      expect record.left == (row.get(at - 1)?.record else no_record)
      expect record.right == (row.get(at + 1)?.record else no_record)
    }

    by_age = row.sorted_by(branch => branch.serial)
    expect branches.list().sorted_by(branch => branch.serial) == by_age
  }
}
