// Why the pool is right. Its ledger says what each block is used for, and `is_sound` says that the
// tags and the lists agree with the ledger. None of this is compiled.
part of pool

// A free run is the blocks in `first..end`. `serial` counts the runs that were listed before it.
spec data Run { first: Int, end: Int, serial: Int }

spec type Use = taken | listed(Run)

spec data Ledger { blocks: List<Use>, next_serial: Int = 0 }

spec fn Ledger.all_taken(count: Int) -> Ledger {
  Ledger { blocks: range_list(0, count).map(_ => Use.taken) }
}

spec fn marked(blocks: [Use], first: Int, end: Int, use: Use) -> [Use] {
  opaque

  claim result.size == blocks.size
  claim every at in 0..blocks.size {
    result[at] == if first <= at < end { use } else { blocks[at] }
  }

  range_list(0, blocks.size).map(at => if first <= at < end { use } else { blocks[at] })
}

spec fn Ledger.with_run(self, first: Int, end: Int) -> Ledger {
  blocks = marked(@blocks, first, end, :listed(Run { first, end, serial: @next_serial }))
  Ledger { ..self, blocks, next_serial: @next_serial + 1 }
}

spec fn Ledger.without_run(self, first: Int, end: Int) -> Ledger {
  Ledger { ..self, blocks: marked(@blocks, first, end, :taken) }
}

spec fn Pool.use_of(self, block: Int) -> Use {
  if 0 <= block < @ledger.blocks.size { @ledger.blocks[block] } else { :taken }
}

spec fn Pool.is_listed(self, block: Int) -> Bool { @use_of(block) is :listed(_) }

spec fn Pool.run_at(self, block: Int) -> Run {
  if @use_of(block) is :listed(run) { run } else { Run { first: -1, end: -1, serial: -1 } }
}

spec fn Pool.starts_run(self, block: Int) -> Bool {
  @is_listed(block) and @run_at(block).first == block
}

spec fn Pool.length_at(self, block: Int) -> Int { @run_at(block).end - @run_at(block).first }

spec fn Pool.is_in_list(self, block: Int, list: Int) -> Bool {
  @starts_run(block) and list_of(@length_at(block)) == list
}

spec fn list_of(length: Int) -> Int {
  opaque

  claim 0 <= result < 63

  if 1 <= length <= no_block { list_for(length) } else { 0 }
}

spec fn Pool.is_sound(self) -> Bool {
  @ledger.blocks.size == @tags.size <= no_block
    and @runs_are_whole()
    and @runs_are_tagged()
    and @runs_are_linked()
    and @heads_start_lists()
    and @lists_skip_no_run()
    and @runs_are_merged()
}

spec fn Pool.runs_are_whole(self) -> Bool {
  every block in 0..@ledger.blocks.size {
    if @ledger.blocks[block] is :listed(run) {
      0 <= run.first <= block < run.end <= @ledger.blocks.size
        and every other in run.first..run.end { @ledger.blocks[other] == :listed(run) }
    }
  }
}

spec fn Pool.runs_are_tagged(self) -> Bool {
  every block in 0..@tags.size {
    run = @run_at(block)
    is_end = @is_listed(block) and (block == run.first or block == run.end - 1)
    @tags[block].length == if is_end { run.end - run.first } else { 0 }
  }
}

spec fn Pool.runs_are_linked(self) -> Bool {
  every block in 0..@tags.size {
    if @starts_run(block) {
      list = list_of(@length_at(block))
      Tag { previous, next, .. } = @tags[block]
      (if previous == no_block {
        @heads[list] == block
      } else {
        previous < @tags.size and @is_in_list(previous, list) and @tags[previous].next == block
      })
        and (next == no_block
          or next < @tags.size and @is_in_list(next, list) and @tags[next].previous == block)
    }
  }
}

spec fn Pool.heads_start_lists(self) -> Bool {
  every list in 0..64 {
    head = @heads[list]
    has_bit(@nonempty_lists, list) == (head != no_block)
      and (head == no_block
        or head < @tags.size and @is_in_list(head, list) and @tags[head].previous == no_block)
  }
}

// A list goes from its newest run to its oldest, by way of all the others.
spec fn Pool.lists_skip_no_run(self) -> Bool {
  (every block in 0..@tags.size {
    if @starts_run(block) {
      head = @heads[list_of(@length_at(block))]
      next = @tags[block].next
      head != no_block
        and @run_at(block).serial <= @run_at(head).serial < @ledger.next_serial
        and (next == no_block or @run_at(next).serial < @run_at(block).serial)
    }
  })
    and every block in 0..@tags.size {
      every other in 0..@tags.size {
        if @starts_run(block)
            and @is_in_list(other, list_of(@length_at(block)))
            and other != block
            and @run_at(other).serial <= @run_at(block).serial {
          next = @tags[block].next
          next != no_block and @run_at(other).serial <= @run_at(next).serial
        }
      }
    }
}

spec fn Pool.runs_are_merged(self) -> Bool {
  every block in 0..@tags.size {
    if @is_listed(block) {
      not @is_listed(@run_at(block).end) and not @is_listed(@run_at(block).first - 1)
    }
  }
}

spec fn Pool.has_only_shorter_runs(self, count: Int) -> Bool {
  every block in 0..@tags.size {
    if @starts_run(block) { @length_at(block) < count }
  }
}

proof fn count_after_taking(before: [Use], after: [Use], first: Int, end: Int) {
  require before.size == after.size, 0 <= first <= end <= before.size
  require every at in 0..before.size {
    if first <= at < end {
      before[at] != :taken and after[at] == :taken
    } else {
      (before[at] == :taken) == (after[at] == :taken)
    }
  }

  claim count_free(after) == count_free(before) - (end - first)
  decreases before.size

  if before.size > 0 {
    last = before.size - 1
    count_after_taking(before[..last], after[..last], min(first, last), min(end, last))
  }
}

spec fn count_free(blocks: [Use]) -> Int { blocks.count(use => use != :taken) }

// Adjacent free blocks are all in one run.
proof fn no_room_without_a_run(pool: Pool, count: Int) {
  require pool.is_sound(), pool.has_only_shorter_runs(count), count >= 1
  claim not pool.has_room(count)

  prove every first in 0..pool.block_count() { not pool.are_free(first, first + count) } by {
    if pool.is_free(first) {
      run = pool.run_at(first)
      prove pool.is_listed(first) and pool.starts_run(run.first) and run.end < first + count

      // A free block there would have been merged into the run.
      prove not pool.is_free(run.end)
    }
  }
}

proof fn no_room_without_enough_blocks(pool: Pool, count: Int) {
  require count > count_free(pool.ledger.blocks)
  claim not pool.has_room(count)

  prove every first in 0..pool.block_count() { not pool.are_free(first, first + count) } by {
    if pool.are_free(first, first + count) {
      blocks = pool.ledger.blocks
      count_after_taking(blocks, marked(blocks, first, first + count, :taken), first, first + count)
    }
  }
}

pub proof fn counts_free_blocks(pool: Pool) {
  require pool.is_valid()
  claim pool.free_count == range_list(0, pool.block_count()).count(block => pool.is_free(block))
}
