// Keeps track of which of a region's blocks are free, and hands out runs of adjacent ones.
//
// Each free run is in a list with others of about its length, and a released run is merged with its
// free neighbors. So neither call has to search the region.
//
// Most requests are for one block. So a single block that's released is kept as a spare, ready for
// the next such request, and the spares are only merged when a longer request would fail otherwise.

// Ends a list. A pool has too few blocks for one to have this number.
const no_block: u32 = 0xffff_ffff

pub type BlockCount = Int where 0 <= it <= no_block
type RunLength = Int where 1 <= it <= no_block

// Each length below this has a list to itself. From here on, there's one for each power of two.
const exact_lengths = 32

// `length` is set on the first and last blocks of a free run, and is 0 on all other blocks. The
// links are only used on the first, and spares are chained by `next`.
type Tag { length: u32 = 0, previous: u32 = 0, next: u32 = 0 }

pub type Pool {
  tags: List<Tag>,
  heads: [u32; 64] = [no_block; 64],
  nonempty_lists: u64 = 0,  // A bit for each of `heads`.
  first_spare: u32 = no_block,
  pub readonly free_count: Int,  // This includes the spares.
}

pub fn Pool.new(block_count: BlockCount) -> Pool {
  var pool = Pool { tags: List.filled(block_count, Tag {}), free_count: block_count }
  if block_count > 0 { pool.link(0, block_count) }
  pool
}

// Takes `count` adjacent blocks, and returns the first. Returns none only if there's no such run.
pub fn Pool.acquire(edit self, count: Int) -> Size? {
  require count >= 1

  if count > @free_count { return none }
  first = if count == 1 and @first_spare != no_block { @take_spare() } else { try @take_run(count) }
  @free_count -= count
  first
}

// Gives back the blocks from a call of `acquire`.
pub fn Pool.release(edit self, first: Size, count: RunLength) {
  if count == 1 {
    @tags[first].next = @first_spare
    @first_spare = u32(first)
  } else {
    @merge(first, count)
  }

  @free_count += count
}

fn Pool.take_spare(edit self) -> Size {
  block = @first_spare
  @first_spare = @tags[block].next
  block
}

fn Pool.take_run(edit self, count: RunLength) -> Size? {
  first = @find_run(count) else {
    while @first_spare != no_block { @merge(@take_spare(), 1) }
    try @find_run(count)
  }

  length = @unlink(first)
  if length > count { @link(first + count, length - count) }
  first
}

fn list_for(length: RunLength) -> Int {
  if length < exact_lengths { return length }
  exact_lengths + u64(length / exact_lengths).bit_width() - 1
}

test list_for {
  1           => 1
  31          => 31
  32          => 32
  63          => 32
  64          => 33
  0xffff_ffff => 58
}

fn Pool.find_run(self, count: RunLength) -> Size? {
  list = list_for(count)
  var run = @heads[list]
  if run != no_block and @tags[run].length >= count { return run }

  // Any run in a later list is long enough.
  later_lists = @nonempty_lists >> (list + 1)
  if later_lists != 0 { return @heads[list + 1 + later_lists.trailing_zeros()] }

  // This loop only runs for a long request, when no free run is twice as long.
  while run != no_block {
    if @tags[run].length >= count { return run }
    run = @tags[run].next
  }

  none
}

// Lists a run as free, together with the free runs on either side of it.
fn Pool.merge(edit self, first: Size, count: RunLength) {
  var start = first, end = first + count
  if start > 0 and @tags[start - 1].length > 0 { start -= @unlink(start - @tags[start - 1].length) }

  if end < @tags.size and @tags[end].length > 0 { end += @unlink(end) }
  @link(start, end - start)
}

fn Pool.link(edit self, first: Size, length: RunLength) {
  list = list_for(length)
  next = @heads[list]
  @tags[first] = Tag { length: u32(length), previous: no_block, next }
  @tags[first + length - 1].length = u32(length)
  if next != no_block { @tags[next].previous = u32(first) }
  @heads[list] = u32(first)
  @nonempty_lists |= u64(1) << list
}

// Takes the free run that starts at `first` out of its list, and returns its length.
fn Pool.unlink(edit self, first: Size) -> RunLength {
  Tag { length, previous, next } = @tags[first]
  list = list_for(length)
  if previous == no_block { @heads[list] = next } else { @tags[previous].next = next }
  if next != no_block { @tags[next].previous = previous }
  if @heads[list] == no_block { @nonempty_lists &= ~(u64(1) << list) }
  @tags[first].length = 0
  @tags[first + length - 1].length = 0
  length
}
