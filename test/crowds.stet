// Draws searches in which a few small families live among a crowd of unrelated derivations, and
// times the calls on those families. A search's calls take a few hundredths of a second in all, and
// would take over a second with a step for each of the crowd's branches or frames.
import cactus { Branch, Region }
import random { Rng }
import ./stopwatch { Stopwatch }

const crowd_steps = 200_000
const rounds = 20_000

// Every branch sees the trunk. Each family is all the branches that see some one frame on it.
type Search {
  region: Region,
  rng: Rng,
  trunk_depth: Size,
  crowd: List<Branch>,
  families: List<List<Branch>> = [],
  stopwatch: Stopwatch,
}

fn Search.new(seed: u64) -> Search {
  var rng = random.new(seed)
  var region = Region.new(64 << 20, chunk_size: [16, 64, 128][rng.below(3)])
  trunk_depth = [0, 1, 100_000][rng.below(3)]
  first = region.new_branch()
  for _ in 0..trunk_depth { region.push(first, "noctem") }
  Search { region, rng, trunk_depth, crowd: [first], stopwatch: Stopwatch("seed {seed}") }
}

// A crowd is anything from one deep branch to a wide tree, and may have been much wider once.
fn Search.grow_crowd(edit self, fork_odds: Int) {
  for _ in 0..crowd_steps {
    branch = @crowd[@rng.below(@crowd.size)]
    if @rng.below(crowd_steps) < fork_odds { @crowd.push(@region.fork(branch)) }
    @region.push(branch, "x")
  }

  @rng.shuffle(edit @crowd)
  if @rng.below(4) == 0 {
    for branch in @crowd.split_off(@crowd.size.ceil_div(100)) { @region.drop(branch) }
  }
}

// Forks at the top of the trunk, from the crowd or from a family, and pushes a frame there.
fn Search.start_family(edit self, source: Branch) -> List<Branch> {
  founder = @region.fork_at(source, @trunk_depth)
  @region.push(founder, "nocte")
  [founder]
}

// Takes any step that leaves the family's members in it.
fn Search.change_family(edit self, number: Int) {
  edit family = @families[number]
  at = @rng.below(family.size)
  member = family[at]
  own_frames = @region.depth(member) - @trunk_depth - 1
  match @rng.below(8) {
    0 | 1 => family.push(@region.fork(member))
    2 => family.push(@region.fork_at(member, @trunk_depth + 1 + @rng.below(own_frames + 1)))
    3 if own_frames > 0 => @region.pop(member)
    4 if family.size > 1 => @region.drop(family.remove(at))
    else => {
      _ = @region.allocate(member, 40)
      @region.trim_top(member, @rng.below(41))
    }
  }
}

// Lists a family, or else drops it and starts another in its place.
fn Search.call_on_family(edit self, number: Int) {
  family = @families[number]
  member = family[@rng.below(family.size)]
  is_dropped = @rng.below(4) == 0
  if is_dropped {
    // A fork from a deep branch of the crowd has a long way down, so that's the rarer choice.
    source = if @rng.below(100) == 0 { @crowd[@rng.below(@crowd.size)] } else { member }
    @families[number] = @start_family(source)
  }

  listed = @stopwatch.time(() => {
    if is_dropped {
      @region.drop_family(member, @trunk_depth + 1)
    } else {
      @region.family(member, @trunk_depth + 1)
    }
  })

  if listed != family { panic("a family is wrong") }
}

fn run(seed: u64) {
  var search = Search.new(seed)
  search.grow_crowd(fork_odds: [0, 20, 2000, crowd_steps][seed % 4])

  for _ in 0..[1, 10, 300][seed % 3] {
    search.families.push(search.start_family(search.crowd[search.rng.below(search.crowd.size)]))
  }

  for _ in 0..rounds {
    for _ in 0..search.rng.below(12) {
      search.change_family(search.rng.below(search.families.size))
    }

    search.call_on_family(search.rng.below(search.families.size))
  }
}

fn main() {
  for seed in 0..24 { run(u64(seed)) }
}
