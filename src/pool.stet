// Keeps track of which of a region's chunks are free, and hands out stretches of adjacent ones.
//
// Each free stretch is in a list with others of about its length, and a released stretch is merged
// with its free neighbors. So only a request for over 32 chunks may have to search, and then just
// one list.
//
// A request takes the front of a stretch. Handing a released chunk straight out again would be
// faster, but would scatter small requests until no long stretch was left.

part definitions/pool, proofs/pool

// Ends a list. A pool has too few chunks for one to have this number.
const no_chunk: u32 = 0xffff_ffff

pub type ChunkCount = Int where 0 <= it <= no_chunk
type StretchLength = Int where 1 <= it <= no_chunk

// Each length below this has a list to itself. From here on, there's one for each power of two.
const exact_lengths = 32

// `length` is set on the first and last chunks of a free stretch, and is 0 on all other chunks. The
// links are only used on the first.
type Tag { length: u32 = 0, previous: u32 = 0, next: u32 = 0 }

pub type Pool {
  tags: List<Tag>,
  heads: [u32; 64] = [no_chunk; 64],
  nonempty_lists: u64 = 0,  // A bit for each of `heads`.
  pub readonly free_count: Int,
  ledger: ProofOnly<Ledger>,
}

pub fn Pool.new(chunk_count: ChunkCount) -> Pool {
  claim result.is_valid() and result.chunk_count() == chunk_count
  claim every chunk in 0..chunk_count { result.is_free(chunk) }

  var pool = Pool {
    tags: List.filled(chunk_count, Tag {}),
    free_count: chunk_count,
    ledger: proof_only(Ledger.all_taken(chunk_count)),
  }

  if chunk_count > 0 { pool.link(0, chunk_count) }
  pool
}

// Takes `count` adjacent chunks, and returns the first. Returns none only if there aren't any.
pub fn Pool.acquire(edit self, count: Int) -> Size? {
  require count >= 1
  spec was_valid = (old self).is_valid()
  claim if was_valid { @is_valid() }
  claim if was_valid and result is some(first) {
    @has_taken(old self, first, first + count) and not (old self).is_free(first - 1)
  }

  claim if result is none { identical(self, old self) }
  claim if was_valid and result is none { not @has_room(count) }

  if count > @free_count {
    proof if was_valid { no_room_without_enough_chunks(self, count) }
    return none
  }

  first = @find_stretch(count) else {
    proof if was_valid { no_room_without_a_stretch(self, count) }
    return none
  }

  length = @unlink(first)
  if length > count { @link(first + count, length - count) }
  @free_count -= count
  proof if was_valid {
    count_after_taking((old @ledger).chunks, @ledger.chunks, first, first + count)
  }

  first
}

// Gives back some or all of the chunks from a call of `acquire`.
pub fn Pool.release(edit self, first: Size, count: StretchLength) {
  spec was_valid = (old self).is_valid() and (old self).are_taken(first, first + count)
  claim if was_valid {
    @is_valid() and (old self).has_taken(self, first, first + count)
  }

  @merge(first, count)
  @free_count += count
  proof if was_valid {
    count_after_taking(@ledger.chunks, (old @ledger).chunks, first, first + count)
  }
}

fn list_for(length: StretchLength) -> Int {
  if length < exact_lengths { return length }
  exact_lengths + u64(length / exact_lengths).bit_width() - 1
}

test list_for {
  1           => 1
  31          => 31
  32          => 32
  63          => 32
  64          => 33
  0xffff_ffff => 58
}

fn Pool.find_stretch(self, count: StretchLength) -> Size? {
  claim if @is_sound() and result is some(first) {
    @starts_stretch(first) and @length_at(first) >= count
  }

  claim if @is_sound() and result is none { @has_only_shorter_stretches(count) }

  list = list_for(count)

  // The lists are in order of length.
  proof if @is_sound() {
    prove every chunk in 0..@tags.size {
      if @starts_stretch(chunk) {
        if @length_at(chunk) >= count {
          list_of(@length_at(chunk)) >= list
        } else {
          list_of(@length_at(chunk)) <= list
        }
      }
    }
  }

  var stretch = @heads[list]
  if stretch != no_chunk and @tags[stretch].length >= count { return stretch }

  // Any stretch in a later list is long enough.
  later_lists = @nonempty_lists >> (list + 1)
  if later_lists != 0 { return @heads[list + 1 + later_lists.trailing_zeros()] }

  // This loop is only for a long request, when no free stretch is twice as long.
  while stretch != no_chunk {
    invariant if @is_sound() { stretch == no_chunk or @is_in_list(stretch, list) }
    invariant if @is_sound() {
      every chunk in 0..@tags.size {
        if @is_in_list(chunk, list) and @length_at(chunk) >= count {
          stretch != no_chunk and @stretch_at(chunk).serial <= @stretch_at(stretch).serial
        }
      }
    }

    if @tags[stretch].length >= count { return stretch }
    stretch = @tags[stretch].next
  }

  none
}

// Lists a stretch as free, together with the free stretches on either side of it.
fn Pool.merge(edit self, first: Size, count: StretchLength) {
  spec was_valid = (old self).is_sound() and (old self).are_taken(first, first + count)
  claim if was_valid {
    @is_sound() and (old self).has_taken(self, first, first + count)
  }

  var start = first, end = first + count
  if start > 0 and @tags[start - 1].length > 0 { start -= @unlink(start - @tags[start - 1].length) }

  if end < @tags.size and @tags[end].length > 0 { end += @unlink(end) }
  @link(start, end - start)
}

fn Pool.link(edit self, first: Size, length: StretchLength) {
  spec was_valid = (old self).is_sound()
    and (old self).are_taken(first, first + length)
    and not (old self).is_listed(first - 1)
    and not (old self).is_listed(first + length)
  claim if was_valid {
    @is_sound() and @ledger == (old @ledger).with_stretch(first, first + length)
  }

  list = list_for(length)
  next = @heads[list]
  @tags[first] = Tag { length: u32(length), previous: no_chunk, next }
  @tags[first + length - 1].length = u32(length)
  if next != no_chunk { @tags[next].previous = u32(first) }
  @heads[list] = u32(first)
  @nonempty_lists |= u64(1) << list
  @ledger = proof_only(@ledger.with_stretch(first, first + length))
}

// Takes the free stretch that starts at `first` out of its list, and returns its length.
fn Pool.unlink(edit self, first: Size) -> StretchLength {
  spec was_valid = (old self).is_sound() and (old self).starts_stretch(first)
  claim if was_valid { result == (old self).length_at(first) }
  claim if was_valid {
    @is_sound() and @ledger == (old @ledger).without_stretch(first, first + result)
  }

  Tag { length, previous, next } = @tags[first]
  list = list_for(length)
  if previous == no_chunk { @heads[list] = next } else { @tags[previous].next = next }
  if next != no_chunk { @tags[next].previous = previous }
  if @heads[list] == no_chunk { @nonempty_lists &= ~(u64(1) << list) }
  @tags[first].length = 0
  @tags[first + length - 1].length = 0
  @ledger = proof_only(@ledger.without_stretch(first, first + length))
  proof if was_valid {
    prove @stretches_are_whole()
    prove @stretches_are_tagged()
    prove every chunk in 0..@tags.size {
      @starts_stretch(chunk) == (chunk != first and (old self).starts_stretch(chunk))
        and (not @starts_stretch(chunk) or @stretch_at(chunk) == (old self).stretch_at(chunk))
    }

    prove @stretches_are_linked()
    prove @heads_start_lists()
    prove @lists_skip_no_stretch()
  }

  length
}
