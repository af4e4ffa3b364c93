// Times the calls on families in large regions, through the built package. Each takes a few
// hundredths of a second at most, and would take several seconds if it broke its limit on cost.
import cactus { Region }
import ./stopwatch { Stopwatch }

const width = 100_000

// Every branch sees the whole of a long trunk, so a walk for each would be the product of the two.
fn abandon_a_broom() {
  var region = Region.new(16 << 20, chunk_size: 64)
  trunk = region.new_branch()
  for _ in 0..width { region.push(trunk, "noctem") }
  for _ in 0..width { region.push(region.fork(trunk), "noctem") }

  family = Stopwatch("family").time(() => region.family(trunk, 1))
  if family.size != 100_001 or family != region.live_branches() { panic("the family is wrong") }

  forecast = Stopwatch("forecast").time(() => region.forecast(family))
  if (forecast.used_bytes_fall, forecast.free_bytes_rise) != (2_800_000, 8_000_000) {
    panic("the forecast is {forecast}")
  }

  dropped = Stopwatch("drop_family").time(() => region.drop_family(trunk, 1))
  if dropped != family or region.branch_count() != 0 or region.free_bytes() != 16 << 20 {
    panic("some of the family is left")
  }

  // The table still has all those records, and they mustn't slow a small search down.
  survivor = region.new_branch()
  Stopwatch("listing after a wide search").time(() => {
    for _ in 0..width {
      if region.family(survivor, 0) != region.live_branches() { panic("the lists differ") }
    }
  })
}

// A branch leaves the trunk at every frame, so a walk down from each member would take quadratic
// time. The calls that work near the top mustn't walk down the trunk either.
fn work_on_a_comb() {
  var region = Region.new(16 << 20, chunk_size: 64)
  outsider = region.new_branch()
  region.push(outsider, "noctem")
  trunk = region.new_branch()
  for _ in 0..width {
    region.push(trunk, "noctem")
    _ = region.fork(trunk)
  }

  Stopwatch("families in a comb").time(() => {
    if region.family(outsider, 1) != [outsider] { panic("the outsider has relatives") }
    if region.family(trunk, width / 2).size != width / 2 + 2 { panic("the family is wrong") }
  })

  Stopwatch("calls near the top").time(() => {
    for _ in 0..width {
      fork = region.fork_at(trunk, width - 1)
      region.push(fork, "notte")
      if region.shared_depth(trunk, fork) != width - 1 { panic("the shared depth is wrong") }
      if region.forecast([fork]).used_bytes_fall != 13 { panic("the forecast is wrong") }
      region.cut_back(fork, width - 2)
      region.drop(fork)
    }
  })
}

fn main() {
  abandon_a_broom()
  work_on_a_comb()
}
