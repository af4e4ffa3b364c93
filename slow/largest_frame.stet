// Pushes and trims the largest frame, and others whose offsets don't fit in 32 bits. It needs over
// 4 GiB of memory, so it isn't in test/.
import cactus { Region }

const largest = (1 << 32) - 1

fn main() {
  for chunk_size in [256, 1 << 32] {
    var region = Region.new(3 << 32, chunk_size)
    trunk = region.new_branch()
    region.allocate(trunk, largest)[largest - 1] = 7
    fork = region.fork(trunk)
    region.push(trunk, "notte")
    region.push(fork, "noche")
    region.drop(trunk)

    [huge, word] = region.oldest_first(fork) else panic("the fork should see two frames")
    if huge.size != largest or huge.last() != 7 or word != "noche".bytes {
      panic("a frame is wrong")
    }

    region.trim_top(fork, 3)
    if region.top(fork) != "noc".bytes { panic("the word is wrong after a trim") }
    region.pop(fork)
    for length in [largest - 1, 1 << 31, 0] {
      region.trim_top(fork, length)
      if region.top(fork)?.size != length
          or region.capacity() - region.free_bytes() != (length + 8).round_up(chunk_size) {
        panic("the largest frame is wrong at {length} bytes")
      }
    }

    region.drop(fork)
    if region.free_bytes() != region.capacity() { panic("space was lost") }
  }
}
