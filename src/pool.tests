import random

test "an empty pool has nothing to give" {
  var pool = Pool.new(0)
  expect pool.acquire(1) is none
}

test "chunks that are released in any order make one stretch again" {
  var pool = Pool.new(3)
  for chunk in 0..3 { expect pool.acquire(1) == chunk }
  for chunk in each([0, 1, 2], [0, 2, 1], [1, 0, 2], [1, 2, 0], [2, 0, 1], [2, 1, 0]) {
    expect pool.acquire(3) is none
    pool.release(chunk, 1)
  }

  expect pool.acquire(3) == 0
}

test "the only stretch that's long enough is found behind a shorter one in its list" {
  var pool = Pool.new(100)
  long = try pool.acquire(60)
  _ = pool.acquire(1)
  short = try pool.acquire(39)
  pool.release(long, 60)
  pool.release(short, 39)
  expect pool.acquire(61) is none
  expect pool.acquire(60) == long
}

fn has_free_stretch(is_taken: [Bool], count: Int) -> Bool {
  var length = 0
  for taken in is_taken {
    length = if taken { 0 } else { length + 1 }
    if length == count { return true }
  }

  false
}

test "no chunk is given out twice, and no request that would fit is refused" (seed: u64) {
  var rng = random.new(seed), pool = Pool.new(300)
  var is_taken = List.filled(300, false), held = List<(Int, Int)>()
  for _ in 0..300 {
    if held.is_empty() or rng.below(5) < 3 {
      count = 1 + rng.below([1, 4, 40, 140][rng.below(4)])
      found = pool.acquire(count)
      expect (found is not none) == has_free_stretch(is_taken, count)
      if found is some(first) {
        expect not is_taken[first..first + count].has(true)
        is_taken[first..first + count].fill(true)
        held.push((first, count))
      }
    } else {
      (first, count) = held.swap_remove(rng.below(held.size))
      pool.release(first, count)
      is_taken[first..first + count].fill(false)
    }

    expect pool.free_count == is_taken.count(taken => not taken)
  }
}
