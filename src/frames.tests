import sim
import tasks

test "frames lie end to end until the chunk is full" {
  var frames = Frames.new(2, 32)
  first = try frames.push(ground, 3)
  second = try frames.push(first, 13)
  third = try frames.push(second, 0)
  expect (first, second, third) == (11, 32, 40)
  expect [third, second, first].map(frame => frames.below(frame)) == [second, first, ground]
  expect [third, second, first].map(frame => frames.bytes(frame).size) == [0, 13, 3]
}

test "a frame that misses the tail by a byte starts a chunk, which a pop gives back" {
  var frames = Frames.new(2, 32)
  first = try frames.push(ground, 3)
  second = try frames.push(first, 14)
  expect frames.free_bytes() == 0 and frames.used_bytes == 33
  expect frames.pop(second) == first
  expect frames.free_bytes() == 32 and frames.used_bytes == 11
  expect frames.tail_bytes(first) == 21
}

test "a large frame takes as few chunks as it can, and the next frame uses their tail" {
  size = each(0..=120)
  var frames = Frames.new(5, 32)
  large = try frames.push(ground, size)
  chunks = (size + 8).ceil_div(32)
  expect frames.free_bytes() == (5 - chunks) * 32

  small = try frames.push(large, 0)
  expect (small == large + 8) == (size + 16 <= chunks * 32 or size + 8 == chunks * 32)
  expect frames.below(small) == large and frames.below(large) == ground

  frames.release(small)
  expect frames.free_bytes() == 160 and frames.used_bytes == 0
}

test "a trimmed frame keeps its bytes, the frame below and just the chunks that it reaches" {
  size = each(0..120)
  var frames = Frames.new(5, 32)
  first = try frames.push(ground, 3)
  large = try frames.push(first, 120)
  bytes = List.filled_by(120, at => u8(at + 1))
  frames.bytes(large).copy_from(bytes)

  trimmed = frames.trim(large, size)
  chunks = (size + 8).ceil_div(32)
  expect frames.start(trimmed) == 32 and frames.bytes(trimmed) == bytes[..size]
  expect frames.below(trimmed) == first and frames.free_bytes() == (4 - chunks) * 32
  expect frames.tail_bytes(trimmed) == chunks * 32 - size - 8

  frames.release(trimmed)
  expect frames.free_bytes() == 160 and frames.used_bytes == 0
}

test "the largest frame that fits takes the whole region" {
  var frames = Frames.new(4, 32)
  expect frames.push(ground, 121) is none
  top = try frames.push(ground, 120)
  expect frames.push(top, 0) is none
}

test "a full count of holders panics, and doesn't wrap" {
  sim.allow_panics(1)
  expect tasks.isolated(() => {
    var frames = Frames.new(1, 16)
    frame = frames.push(ground, 0) else return
    frames.set_holders(frame, 0xffff_ffff)
    frames.hold(frame)
  }) fails tasks.StopReport { .. }
}
