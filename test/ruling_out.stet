// Rules out many small families in wide searches, through the built package. Each search takes
// about a tenth of a second, and would take minutes if a family took a step for every live branch.
import cactus { Branch, Region }
import ./stopwatch { Stopwatch }

fn check(is_right: Bool, what: Str) {
  if not is_right { panic("{what} came out wrong") }
}

fn start_search() -> (Region, Branch) {
  var region = Region.new(64 << 20, chunk_size: 64)
  a = region.new_branch()
  region.push(a, "noctem")
  (region, a)
}

fn fork_and_push(edit region: Region, branch: Branch, bytes: [u8]) -> Branch {
  fork = region.fork(branch)
  region.push(fork, bytes)
  fork
}

// Drops every derivation that made this change, and returns how many families that took.
fn rule_out_change(edit region: Region, branches: [Branch], change: u8, title: Str) -> Int {
  var stopwatch = Stopwatch(title), calls = 0
  for branch in branches {
    stopwatch.time(() => {
      if not region.has(branch) { return }
      index = region.oldest_first(branch).find_where(frame => frame == [change]) else return
      region.drop_family(branch, index + 1)
      calls += 1
    })
  }

  calls
}

fn one_change_at_thousands_of_places() {
  var (region, _) = start_search()
  for _ in 0..6 {
    for branch in region.live_branches() {
      for change in 0..8 { _ = fork_and_push(edit region, branch, [u8(change)]) }
      region.drop(branch)
    }
  }

  branches = region.live_branches()
  check(branches.size == 262_144, "the width")
  calls = rule_out_change(edit region, branches, 3, "one change")
  check(calls == 19_608 and region.branch_count() == 117_649, "what was dropped")
  check(region.used_bytes() == 1_235_318 and region.free_bytes() == 59_579_264, "the space")
}

// Tries each change at each level on one branch, and keeps a fork of it at the bottom.
fn search_depth_first(edit region: Region, branch: Branch, levels: Size, edit forks: List<Branch>) {
  decreases levels

  if levels == 0 {
    forks.push(region.fork(branch))
    return
  }

  for change in 0..8 {
    region.push(branch, [u8(change)])

    // allow(deep-input): The only search has six levels.
    search_depth_first(edit region, branch, levels - 1, edit forks)
    region.pop(branch)
  }
}

// The searching branch is still alive, and has gone back out of every family that's dropped.
fn one_change_after_a_depth_first_search() {
  var (region, a) = start_search()
  var forks = List<Branch>()
  search_depth_first(edit region, a, 6, edit forks)
  check(forks.size == 262_144, "the width")

  calls = rule_out_change(edit region, forks, 3, "one change after a depth-first search")
  check(calls == 19_608 and region.branch_count() == 117_650, "what was dropped")
  check(region.used_bytes() == 1_235_318, "the space")
}

fn families_of_one() {
  var (region, a) = start_search()
  forks = List.filled_by(200_000, _ => fork_and_push(edit region, a, "x"))
  var stopwatch = Stopwatch("families of one")
  for fork in forks {
    stopwatch.time(() => {
      check(region.family(fork, 2) == [fork], "a listed family")
      check(region.drop_family(fork, 2) == [fork], "a dropped family")
    })
  }

  check(region.live_branches() == [a], "what's left")
  check(region.used_bytes() == 14 and region.free_bytes() == 67_108_800, "the space")
}

fn members_forked_long_apart() {
  var (region, a) = start_search()
  forks = List.filled_by(100_000, _ => fork_and_push(edit region, a, "x"))
  var own_forks = copy forks
  for n in 0..forks.size {
    number = n * 7919 % forks.size
    own_forks[number] = region.fork(forks[number])
  }

  var stopwatch = Stopwatch("members forked long apart")
  for at, fork in forks {
    stopwatch.time(() => {
      check(region.drop_family(fork, 2) == [fork, own_forks[at]], "a dropped family")
    })
  }

  check(region.live_branches() == [a], "what's left")
}

fn forks_and_pushes_between_the_calls() {
  var (region, a) = start_search()
  for _ in 0..100_000 { _ = fork_and_push(edit region, a, "x") }
  var b = region.fork(a), stopwatch = Stopwatch("forks and pushes between the calls")
  for _ in 0..20_000 {
    stopwatch.time(() => {
      region.push(b, "nocte")
      fork = fork_and_push(edit region, b, "noite")
      c = region.fork_at(b, 1)
      check(region.drop_family(b, 2) == [b, fork], "a dropped family")
      b = c
    })
  }

  check(region.branch_count() == 100_002 and region.used_bytes() == 900_014, "what's left")
}

// A stray is a branch that has gone back out of a family, and stands among its members. The search
// has to look beyond it, and mustn't get lost in the neighbors on either side.
fn strays_between_a_wide_and_a_deep_neighbor() {
  var (region, a) = start_search()
  deep = region.fork(a)
  for _ in 0..100_000 { region.push(deep, "x") }
  b = fork_and_push(edit region, a, "nocte")
  for _ in 0..100_000 { _ = region.fork(a) }

  var members = [b].list()
  for _ in 0..3 {
    members.push(region.fork(b))
    region.pop(region.fork(b))
  }

  var stopwatch = Stopwatch("strays")
  for round in 0..100_000 {
    stopwatch.time(() => {
      check(region.family(members[round % members.size], 2) == members, "a listed family")
    })
  }
}

fn main() {
  one_change_at_thousands_of_places()
  one_change_after_a_depth_first_search()
  families_of_one()
  members_forked_long_apart()
  forks_and_pushes_between_the_calls()
  strays_between_a_wide_and_a_deep_neighbor()
}
