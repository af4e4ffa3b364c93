// Rules out one sound change, abandons every derivation that took it, and tries another. This is
// the second example in README.md.
import cactus { Region }

fn main() {
  var region = Region.new(1 << 20, chunk_size: 64)
  italian = region.new_branch()
  for word in ["noctem", "nocte"] { region.push(italian, word) }
  spanish = region.fork(italian)
  region.push(italian, "notte")
  region.push(spanish, "noite")
  french = region.fork(spanish)
  region.push(spanish, "noche")
  region.push(french, "nuit")
  var queue = region.live_branches()

  // Rule out "noite", the first step that `spanish` doesn't share with `italian`.
  before = region.shared_depth(spanish, italian)
  gain = region.forecast(region.family(spanish, before + 1))
  Console.print("{gain.used_bytes_fall} fewer bytes in frames, {gain.free_bytes_rise} more free")

  retry = region.fork_at(spanish, before)  // Fork first, while `spanish` is still live.
  dropped = Set.of(region.drop_family(spanish, before + 1))
  queue.retain(branch => not dropped.has(branch))
  region.push(retry, "nokte")
  queue.push(retry)

  for branch in queue {
    Console.print(region.oldest_first(branch).map(frame => frame.utf8_lossy()).join(" > "))
  }
}
