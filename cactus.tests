test "frames come off a branch in the opposite order" {
  var region = Region.new(1024, chunk_size: 32)
  branch = region.new_branch()
  words = ["noctem", "", "a frame that is longer than any one chunk", "noche"]
  for word in words { region.push(branch, word) }
  expect region.depth(branch) == 4
  for word in reverse words {
    expect region.top(branch) == word.bytes
    expect region.pop(branch)
  }

  expect region.top(branch) is none and not region.pop(branch)
  expect region.free_bytes() == 1024 and region.used_bytes() == 0
}

test "a full region refuses a push, until a branch is dropped" {
  var region = Region.new(32, chunk_size: 32)
  first = region.new_branch()
  second = region.new_branch()
  region.push(first, "lupum")
  expect region.push(second, "vitam") fails :region_full
  expect region.depth(second) == 0

  region.drop(first)
  region.push(second, "vitam")
  expect region.top(second) == "vitam".bytes
  expect not region.has(first) and region.branch_count() == 1
}

test "a full region still lets a branch use its tail" {
  var region = Region.new(32, chunk_size: 32)
  branch = region.new_branch()
  region.push(branch, "lupum")
  expect region.free_bytes() == 0 and region.tail_bytes(branch) == 19
  expect region.push(branch, "twelve bytes") fails :region_full
  region.push(branch, "just eleven")
  expect region.tail_bytes(branch) == 0
}

test "the capacity is rounded down to whole chunks" {
  expect Region.new(1000).capacity() == 768
  var region = Region.new(255)
  expect region.push(region.new_branch(), "") fails :region_full
}
