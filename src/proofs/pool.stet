// Why the pool is right. Its ledger says what each chunk is used for, and `is_sound` says that the
// tags and the lists agree with the ledger. None of this is compiled.
part of pool

// A free run is the chunks in `first..end`. `serial` counts the runs that were listed before it.
spec data Run { first: Int, end: Int, serial: Int }

spec type Use = taken | listed(Run)

spec data Ledger { chunks: List<Use>, next_serial: Int = 0 }

spec fn Ledger.all_taken(count: Int) -> Ledger {
  Ledger { chunks: range_list(0, count).map(_ => Use.taken) }
}

spec fn marked(chunks: [Use], first: Int, end: Int, use: Use) -> [Use] {
  opaque

  claim result.size == chunks.size
  claim every at in 0..chunks.size {
    result[at] == if first <= at < end { use } else { chunks[at] }
  }

  range_list(0, chunks.size).map(at => if first <= at < end { use } else { chunks[at] })
}

spec fn Ledger.with_run(self, first: Int, end: Int) -> Ledger {
  chunks = marked(@chunks, first, end, :listed(Run { first, end, serial: @next_serial }))
  Ledger { ..self, chunks, next_serial: @next_serial + 1 }
}

spec fn Ledger.without_run(self, first: Int, end: Int) -> Ledger {
  Ledger { ..self, chunks: marked(@chunks, first, end, :taken) }
}

spec fn Pool.use_of(self, chunk: Int) -> Use {
  if 0 <= chunk < @ledger.chunks.size { @ledger.chunks[chunk] } else { :taken }
}

spec fn Pool.is_listed(self, chunk: Int) -> Bool { @use_of(chunk) is :listed(_) }

spec fn Pool.run_at(self, chunk: Int) -> Run {
  if @use_of(chunk) is :listed(run) { run } else { Run { first: -1, end: -1, serial: -1 } }
}

spec fn Pool.starts_run(self, chunk: Int) -> Bool {
  @is_listed(chunk) and @run_at(chunk).first == chunk
}

spec fn Pool.length_at(self, chunk: Int) -> Int { @run_at(chunk).end - @run_at(chunk).first }

spec fn Pool.is_in_list(self, chunk: Int, list: Int) -> Bool {
  @starts_run(chunk) and list_of(@length_at(chunk)) == list
}

spec fn list_of(length: Int) -> Int {
  opaque

  claim 0 <= result < 63

  if 1 <= length <= no_chunk { list_for(length) } else { 0 }
}

spec fn Pool.is_sound(self) -> Bool {
  @ledger.chunks.size == @tags.size <= no_chunk
    and @runs_are_whole()
    and @runs_are_tagged()
    and @runs_are_linked()
    and @heads_start_lists()
    and @lists_skip_no_run()
    and @runs_are_merged()
}

spec fn Pool.runs_are_whole(self) -> Bool {
  every chunk in 0..@ledger.chunks.size {
    if @ledger.chunks[chunk] is :listed(run) {
      0 <= run.first <= chunk < run.end <= @ledger.chunks.size
        and every other in run.first..run.end { @ledger.chunks[other] == :listed(run) }
    }
  }
}

spec fn Pool.runs_are_tagged(self) -> Bool {
  every chunk in 0..@tags.size {
    run = @run_at(chunk)
    is_end = @is_listed(chunk) and (chunk == run.first or chunk == run.end - 1)
    @tags[chunk].length == if is_end { run.end - run.first } else { 0 }
  }
}

spec fn Pool.runs_are_linked(self) -> Bool {
  every chunk in 0..@tags.size {
    if @starts_run(chunk) {
      list = list_of(@length_at(chunk))
      Tag { previous, next, .. } = @tags[chunk]
      (if previous == no_chunk {
        @heads[list] == chunk
      } else {
        previous < @tags.size and @is_in_list(previous, list) and @tags[previous].next == chunk
      })
        and (next == no_chunk
          or next < @tags.size and @is_in_list(next, list) and @tags[next].previous == chunk)
    }
  }
}

spec fn Pool.heads_start_lists(self) -> Bool {
  every list in 0..64 {
    head = @heads[list]
    has_bit(@nonempty_lists, list) == (head != no_chunk)
      and (head == no_chunk
        or head < @tags.size and @is_in_list(head, list) and @tags[head].previous == no_chunk)
  }
}

// A list goes from its newest run to its oldest, by way of all the others.
spec fn Pool.lists_skip_no_run(self) -> Bool {
  (every chunk in 0..@tags.size {
    if @starts_run(chunk) {
      head = @heads[list_of(@length_at(chunk))]
      next = @tags[chunk].next
      head != no_chunk
        and @run_at(chunk).serial <= @run_at(head).serial < @ledger.next_serial
        and (next == no_chunk or @run_at(next).serial < @run_at(chunk).serial)
    }
  })
    and every chunk in 0..@tags.size {
      every other in 0..@tags.size {
        if @starts_run(chunk)
            and @is_in_list(other, list_of(@length_at(chunk)))
            and other != chunk
            and @run_at(other).serial <= @run_at(chunk).serial {
          next = @tags[chunk].next
          next != no_chunk and @run_at(other).serial <= @run_at(next).serial
        }
      }
    }
}

spec fn Pool.runs_are_merged(self) -> Bool {
  every chunk in 0..@tags.size {
    if @is_listed(chunk) {
      not @is_listed(@run_at(chunk).end) and not @is_listed(@run_at(chunk).first - 1)
    }
  }
}

spec fn Pool.has_only_shorter_runs(self, count: Int) -> Bool {
  every chunk in 0..@tags.size {
    if @starts_run(chunk) { @length_at(chunk) < count }
  }
}

proof fn count_after_taking(before: [Use], after: [Use], first: Int, end: Int) {
  require before.size == after.size, 0 <= first <= end <= before.size
  require every at in 0..before.size {
    if first <= at < end {
      before[at] != :taken and after[at] == :taken
    } else {
      (before[at] == :taken) == (after[at] == :taken)
    }
  }

  claim count_free(after) == count_free(before) - (end - first)
  decreases before.size

  if before.size > 0 {
    last = before.size - 1
    count_after_taking(before[..last], after[..last], min(first, last), min(end, last))
  }
}

spec fn count_free(chunks: [Use]) -> Int { chunks.count(use => use != :taken) }

// Adjacent free chunks are all in one run.
proof fn no_room_without_a_run(pool: Pool, count: Int) {
  require pool.is_sound(), pool.has_only_shorter_runs(count), count >= 1
  claim not pool.has_room(count)

  prove every first in 0..pool.chunk_count() { not pool.are_free(first, first + count) } by {
    if pool.is_free(first) {
      run = pool.run_at(first)
      prove pool.is_listed(first) and pool.starts_run(run.first) and run.end < first + count

      // A free chunk there would have been merged into the run.
      prove not pool.is_free(run.end)
    }
  }
}

proof fn no_room_without_enough_chunks(pool: Pool, count: Int) {
  require count > count_free(pool.ledger.chunks)
  claim not pool.has_room(count)

  prove every first in 0..pool.chunk_count() { not pool.are_free(first, first + count) } by {
    if pool.are_free(first, first + count) {
      chunks = pool.ledger.chunks
      count_after_taking(chunks, marked(chunks, first, first + count, :taken), first, first + count)
    }
  }
}

pub proof fn counts_free_chunks(pool: Pool) {
  require pool.is_valid()
  claim pool.free_count == range_list(0, pool.chunk_count()).count(chunk => pool.is_free(chunk))
}
