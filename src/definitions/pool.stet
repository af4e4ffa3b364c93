// The terms that the pool's claims use. None of this is compiled.
part of pool

pub spec fn Pool.is_valid(self) -> Bool {
  @is_sound() and @free_count == count_free(@ledger.chunks)
}

pub spec fn Pool.chunk_count(self) -> Int { @ledger.chunks.size }

pub spec fn Pool.is_free(self, chunk: Int) -> Bool { @use_of(chunk) != :taken }

pub spec fn Pool.are_taken(self, first: Int, end: Int) -> Bool {
  0 <= first <= end <= @chunk_count() and every chunk in first..end { not @is_free(chunk) }
}

pub spec fn Pool.are_free(self, first: Int, end: Int) -> Bool {
  every chunk in first..end { @is_free(chunk) }
}

pub spec fn Pool.has_room(self, count: Int) -> Bool {
  any first in 0..@chunk_count() { @are_free(first, first + count) }
}

// The chunks in `first..end` were free and are now taken, and no others have changed.
pub spec fn Pool.has_taken(self, before: Pool, first: Int, end: Int) -> Bool {
  0 <= first <= end <= @chunk_count() == before.chunk_count() and every chunk in 0..@chunk_count() {
    if first <= chunk < end {
      before.is_free(chunk) and not @is_free(chunk)
    } else {
      @is_free(chunk) == before.is_free(chunk)
    }
  }
}

// The ledger says what each chunk is used for, and `is_sound` says that the tags and the lists
// agree with the ledger.

// A free stretch is the chunks in `first..end`. `serial` counts the stretches that were listed
// before it.
spec data Stretch { first: Int, end: Int, serial: Int }

spec type Use = taken | listed(Stretch)

spec data Ledger { chunks: List<Use>, next_serial: Int = 0 }

spec fn Ledger.all_taken(count: Int) -> Ledger {
  Ledger { chunks: range_list(0, count).map(_ => Use.taken) }
}

spec fn marked(chunks: [Use], first: Int, end: Int, use: Use) -> [Use] {
  opaque

  claim result.size == chunks.size
  claim every at in 0..chunks.size {
    result[at] == if first <= at < end { use } else { chunks[at] }
  }

  range_list(0, chunks.size).map(at => if first <= at < end { use } else { chunks[at] })
}

spec fn Ledger.with_stretch(self, first: Int, end: Int) -> Ledger {
  chunks = marked(@chunks, first, end, :listed(Stretch { first, end, serial: @next_serial }))
  Ledger { ..self, chunks, next_serial: @next_serial + 1 }
}

spec fn Ledger.without_stretch(self, first: Int, end: Int) -> Ledger {
  Ledger { ..self, chunks: marked(@chunks, first, end, :taken) }
}

spec fn Pool.use_of(self, chunk: Int) -> Use {
  if 0 <= chunk < @ledger.chunks.size { @ledger.chunks[chunk] } else { :taken }
}

spec fn Pool.is_listed(self, chunk: Int) -> Bool { @use_of(chunk) is :listed(_) }

spec fn Pool.stretch_at(self, chunk: Int) -> Stretch {
  if @use_of(chunk) is :listed(stretch) {
    stretch
  } else {
    Stretch { first: -1, end: -1, serial: -1 }
  }
}

spec fn Pool.starts_stretch(self, chunk: Int) -> Bool {
  @is_listed(chunk) and @stretch_at(chunk).first == chunk
}

spec fn Pool.length_at(self, chunk: Int) -> Int {
  @stretch_at(chunk).end - @stretch_at(chunk).first
}

spec fn Pool.is_in_list(self, chunk: Int, list: Int) -> Bool {
  @starts_stretch(chunk) and list_of(@length_at(chunk)) == list
}

spec fn list_of(length: Int) -> Int {
  opaque

  claim 0 <= result < 63

  if 1 <= length <= no_chunk { list_for(length) } else { 0 }
}

spec fn Pool.is_sound(self) -> Bool {
  @ledger.chunks.size == @tags.size <= no_chunk
    and @stretches_are_whole()
    and @stretches_are_tagged()
    and @stretches_are_linked()
    and @heads_start_lists()
    and @lists_skip_no_stretch()
    and @stretches_are_merged()
}

spec fn Pool.stretches_are_whole(self) -> Bool {
  every chunk in 0..@ledger.chunks.size {
    if @ledger.chunks[chunk] is :listed(stretch) {
      0 <= stretch.first <= chunk < stretch.end <= @ledger.chunks.size
        and every other in stretch.first..stretch.end { @ledger.chunks[other] == :listed(stretch) }
    }
  }
}

spec fn Pool.stretches_are_tagged(self) -> Bool {
  every chunk in 0..@tags.size {
    stretch = @stretch_at(chunk)
    is_end = @is_listed(chunk) and (chunk == stretch.first or chunk == stretch.end - 1)
    @tags[chunk].length == if is_end { stretch.end - stretch.first } else { 0 }
  }
}

spec fn Pool.stretches_are_linked(self) -> Bool {
  every chunk in 0..@tags.size {
    if @starts_stretch(chunk) {
      list = list_of(@length_at(chunk))
      Tag { previous, next, .. } = @tags[chunk]
      (if previous == no_chunk {
        @heads[list] == chunk
      } else {
        previous < @tags.size and @is_in_list(previous, list) and @tags[previous].next == chunk
      })
        and (next == no_chunk
          or next < @tags.size and @is_in_list(next, list) and @tags[next].previous == chunk)
    }
  }
}

spec fn Pool.heads_start_lists(self) -> Bool {
  every list in 0..64 {
    head = @heads[list]
    has_bit(@nonempty_lists, list) == (head != no_chunk)
      and (head == no_chunk
        or head < @tags.size and @is_in_list(head, list) and @tags[head].previous == no_chunk)
  }
}

// A list goes from its newest stretch to its oldest, by way of all the others.
spec fn Pool.lists_skip_no_stretch(self) -> Bool {
  (every chunk in 0..@tags.size {
    if @starts_stretch(chunk) {
      head = @heads[list_of(@length_at(chunk))]
      next = @tags[chunk].next
      head != no_chunk
        and @stretch_at(chunk).serial <= @stretch_at(head).serial < @ledger.next_serial
        and (next == no_chunk or @stretch_at(next).serial < @stretch_at(chunk).serial)
    }
  })
    and every chunk in 0..@tags.size {
      every other in 0..@tags.size {
        if @starts_stretch(chunk)
            and @is_in_list(other, list_of(@length_at(chunk)))
            and other != chunk
            and @stretch_at(other).serial <= @stretch_at(chunk).serial {
          next = @tags[chunk].next
          next != no_chunk and @stretch_at(other).serial <= @stretch_at(next).serial
        }
      }
    }
}

spec fn Pool.stretches_are_merged(self) -> Bool {
  every chunk in 0..@tags.size {
    if @is_listed(chunk) {
      not @is_listed(@stretch_at(chunk).end) and not @is_listed(@stretch_at(chunk).first - 1)
    }
  }
}

spec fn Pool.has_only_shorter_stretches(self, count: Int) -> Bool {
  every chunk in 0..@tags.size {
    if @starts_stretch(chunk) { @length_at(chunk) < count }
  }
}

spec fn count_free(chunks: [Use]) -> Int { chunks.count(use => use != :taken) }
