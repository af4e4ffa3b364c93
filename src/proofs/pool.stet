// Why the pool's count is right, and why it only refuses what won't fit. None of this is compiled.
part of pool

proof fn count_after_taking(before: [Use], after: [Use], first: Int, end: Int) {
  require before.size == after.size, 0 <= first <= end <= before.size
  require every at in 0..before.size {
    if first <= at < end {
      before[at] != :taken and after[at] == :taken
    } else {
      (before[at] == :taken) == (after[at] == :taken)
    }
  }

  claim count_free(after) == count_free(before) - (end - first)
  decreases before.size

  if before.size > 0 {
    last = before.size - 1
    count_after_taking(before[..last], after[..last], min(first, last), min(end, last))
  }
}

// Adjacent free chunks are all in one stretch.
proof fn no_room_without_a_stretch(pool: Pool, count: Int) {
  require pool.is_sound(), pool.has_only_shorter_stretches(count), count >= 1
  claim not pool.has_room(count)

  prove every first in 0..pool.chunk_count() { not pool.are_free(first, first + count) } by {
    if pool.is_free(first) {
      stretch = pool.stretch_at(first)
      prove pool.is_listed(first)
        and pool.starts_stretch(stretch.first)
        and stretch.end < first + count

      // A free chunk there would have been merged into the stretch.
      prove not pool.is_free(stretch.end)
    }
  }
}

proof fn no_room_without_enough_chunks(pool: Pool, count: Int) {
  require count > count_free(pool.ledger.chunks)
  claim not pool.has_room(count)

  prove every first in 0..pool.chunk_count() { not pool.are_free(first, first + count) } by {
    if pool.are_free(first, first + count) {
      chunks = pool.ledger.chunks
      count_after_taking(chunks, marked(chunks, first, first + count, :taken), first, first + count)
    }
  }
}

pub proof fn counts_free_chunks(pool: Pool) {
  require pool.is_valid()
  claim pool.free_count == range_list(0, pool.chunk_count()).count(chunk => pool.is_free(chunk))
}
