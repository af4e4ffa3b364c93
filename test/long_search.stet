// Drops and forks 20 million times with 1,000 forks alive, under a limit on memory. The proofs only
// count records, so this is what would notice anything else that's kept for each branch.
import cactus { Region }
import random
import tasks

// The region and its tables take about 1.2 MiB. A byte for each fork would take 19 more.
const memory_limit = 4 << 20

fn search() {
  var region = Region.new(1 << 20)
  trunk = region.new_branch()
  region.push(trunk, "noctem")
  first = region.fork(trunk)
  region.drop(first)

  var forks = List.filled_by(1000, _ => region.fork(trunk)), rng = random.new(1)
  for _ in 0..20_000_000 {
    at = rng.below(forks.size)
    region.drop(forks[at])
    forks[at] = region.fork(trunk)
    if region.has(first) { panic("a dropped branch came back") }
  }

  if region.branch_count() != 1001 or region.used_bytes() != 14 { panic("a count has drifted") }
}

fn main() {
  tasks.isolated(limits: tasks.Limits { memory: memory_limit }, () => search())
}
