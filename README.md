# cactus

This package is a stack allocator that forks. It's for a search that keeps many partial results alive, such as chains of sound changes that begin alike, and abandons them in any order. Each result is a *branch*, which is a stack of variable-sized *frames*. A fork shares its source's frames without copying them, and dropping a branch at once gives back the space that only it was using.

## Using it

Add the package with `stet add DIR scratch/cactus`, where DIR is this folder.

```stet
import scratch/cactus { Region }

fn main() {
  var region = Region.new(1 << 20)
  italian = region.new_branch()
  region.push(italian, "noctem")
  region.push(italian, "nocte")

  spanish = region.fork(italian)  // Nothing is copied.
  region.push(italian, "notte")   // This continues in the current chunk,
  region.push(spanish, "noite")   // so this starts a new one.
  region.push(spanish, "noche")

  region.drop(italian)  // The space of "notte" is free again.
  for frame in region.oldest_first(spanish) { Console.print(frame.utf8_lossy()) }
  region.drop(spanish)
}
```

That prints noctem, nocte, noite and noche. demo/main.stet is a whole search, from Latin words to Spanish ones, which you can run with `stet run demo/main.stet`.

A `Region` has a fixed amount of memory, which is cut into *chunks* of one size. A frame takes its own size plus 8 bytes, even if it's empty, and never moves. It goes right after the branch's top frame if the rest of that chunk, called the *tail*, is unclaimed and large enough. Otherwise it takes a new chunk, or a *stretch* of adjacent ones if it needs several. A tail is unclaimed again as soon as the frames in it are gone.

- A `Branch` is a small handle, which you can keep in a queue or use as a Map's key. Forgetting one frees nothing, so call `drop`. Using it after that panics.
- Use a handle only with its own region, since in another it may name some other branch.
- A frame is read-only for just as long as two branches can see it.
- A frame that you read borrows the region, so copy what you need from it before you push.

### Ruling out a step

Two branches *share* a frame only if they see the very same one, through forks, and not if their bytes are merely equal. A branch's *family* at a depth is every live branch that shares at least that many frames with it, itself included. At depth 0, that's every branch in the region.

This example abandons every derivation that took one step, and tries another:

```stet
import scratch/cactus { Region }

fn main() {
  var region = Region.new(1 << 20, chunk_size: 64)
  italian = region.new_branch()
  for word in ["noctem", "nocte"] { region.push(italian, word) }
  spanish = region.fork(italian)
  region.push(italian, "notte")
  region.push(spanish, "noite")
  french = region.fork(spanish)
  region.push(spanish, "noche")
  region.push(french, "nuit")
  var queue = region.live_branches()

  // Rule out "noite", the first step that `spanish` doesn't share with `italian`.
  before = region.shared_depth(spanish, italian)
  gain = region.forecast(region.family(spanish, before + 1))
  Console.print("{gain.used_bytes_fall} fewer bytes in frames, {gain.free_bytes_rise} more free")

  retry = region.fork_at(spanish, before)  // Fork first, while `spanish` is still live.
  dropped = Set.of(region.drop_family(spanish, before + 1))
  queue.retain(branch => not dropped.has(branch))
  region.push(retry, "nokte")
  queue.push(retry)

  for branch in queue {
    Console.print(region.oldest_first(branch).map(frame => frame.utf8_lossy()).join(" > "))
  }
}
```

It prints:

```text
38 fewer bytes in frames, 128 more free
noctem > nocte > notte
noctem > nocte > nokte
```

### Trimming

If you don't know yet how long a word will be, ask for the most room that it could need, and trim the frame afterward. Keep that room [well under the chunk size](#choosing-a-chunk-size). Trim before you fork, since a shared frame can't be shortened. After a fork, you can pop the frame and push a shorter one instead.

```stet
import scratch/cactus { Region }

fn main() {
  var region = Region.new(1 << 20)
  branch = region.new_branch()
  region.allocate(branch, 40)[..4].copy_from("lupu")
  region.trim_top(branch, 4)  // The branch's next push can use the other 36 bytes.
  Console.print("{region.used_bytes()} bytes in frames")
}
```

That prints "12 bytes in frames".

## Calls

| Call | What it does |
|-|-|
| `Region.new(capacity, chunk_size: 256)` | Sets aside `capacity` bytes for frames, rounded down to whole chunks. |
| `new_branch()` | Starts a branch with no frames. |
| `fork(branch)`, `fork_at(branch, depth)` | Start a branch that shares all of `branch`'s frames, or just the oldest `depth`. Whichever branch pushes first continues in the chunk. |
| `drop(branch)` | Ends a branch, and gives back the space that only it was using. |
| `push(branch, bytes)` | Pushes a frame that holds a copy of `bytes`. |
| `allocate(branch, size)` | Pushes a frame of zeros, and returns it for you to fill in place. |
| `pop(branch)` | Takes the top frame off this branch alone, even if it's shared, or returns false if there's none. |
| `cut_back(branch, depth)` | Pops a branch until it has `depth` frames. |
| `trim_top(branch, length)` | Cuts the top frame down to its first `length` bytes, and gives back the rest. At 0 the frame is still there, and empty. At its own length nothing changes, even if it's shared. |
| `top(branch)`, `frame(branch, index)` | Read a frame, or return none. The oldest has index 0. |
| `oldest_first(branch)`, `newest_first(branch)` | Give all of a branch's frames, as a list or as an iterator, without copying their bytes. |
| `edit_top(branch)`, `edit_frame(branch, index)` | Return a frame to change in place. |
| `depth(branch)`, `shared_depth(first, second)` | Count the frames that a branch sees, or that two branches share. |
| `has(branch)`, `branch_count()` | Say whether a branch is live, and how many are. |
| `live_branches()`, `family(branch, depth)` | List every live branch, or one family. Each branch appears once, in the order that they were started or forked. |
| `drop_family(branch, depth)` | Drops the branches that `family` would list, and returns that list. |
| `forecast(branches)` | Says what dropping just those branches would give back, as `used_bytes_fall` and `free_bytes_rise`. A branch that's listed twice counts once. |
| `capacity()`, `used_bytes()`, `free_bytes()`, `tail_bytes(branch)` | Give the region's size, the bytes in frames, the bytes of the chunks that no frame touches, and the size of the tail that a branch can use. |

Only `push` and `allocate` need free space, so the other calls work in a full region. Those that count, list or forecast only read it. A call that fails changes nothing, and gives one of these reasons:
- `:region_full` means that a frame fits neither in the branch's tail nor in any one stretch of free chunks.
- `:frame_too_large` means that a frame has 4 GiB or more.
- `:no_such_frame` means that the frame to edit or trim isn't there.
- `:no_such_depth` means that a depth is below 0, or above the branch's own.
- `:no_such_length` means that a trim's length is below 0, or above the frame's own.
- `:shared` means that another branch sees the frame that would be edited or shortened.

## Choosing a chunk size

A chunk should hold a few typical frames. Much larger chunks waste space, because each branch that can't continue in its chunk takes a whole new one. Much smaller ones make each frame need a long stretch, and drops can leave the free space in stretches that are too short.

Keep most frames under 32 chunks, which is 8 KiB by default. Pushing a larger one may take a step for each free stretch of about its size, if none is twice as large. That can be slow in a large, crowded region.

If you trim, keep the room that you ask for well under the chunk size, or choose larger chunks. A request that doesn't fit in the tail starts a new chunk, and the trimmed frame stays there, even if it would now fit in the old one. So each chunk can lose about as many bytes as you ask for. This is how many words of 4 bytes fit on one branch in 1 MiB:

| `chunk_size` | Room asked for | Words |
|-:|-:|-:|
| 256 | Just 4 | 86,016 |
| 256 | 40 | 73,728 |
| 256 | 248 | 4,096 |
| 4,096 | 248 | 82,176 |

## Limits

The chunk size is a power of two, from 16 bytes to 4 GiB, and a region has fewer than 2^32 chunks. A capacity, or a size for `allocate`, is from 0 to 2^56. A call that breaks one of those limits panics.

Outside the region, the package keeps 28 bytes for each chunk and a record of 40 bytes for each branch. A dropped branch's record is used again. `family`, `drop_family` and `forecast` also use the heap while they run, at most in proportion to the live branches.

Two limits on memory give you no error to handle:
- **The capacity doesn't limit branches.** Ten million forks succeed even in a full region, and take about 380 MiB outside it. A fork whose push was refused is still alive, and still has to be dropped. To bound a search's whole memory, keep `branch_count()` under a limit of your own.
- **A region that can't be allocated ends the program,** with "The program ran out of memory". `Region.new` asks for the whole capacity at once, so that happens to 2^56 bytes with chunks of 4 GiB, though those arguments are allowed. In a build that isn't native, such as one for JavaScript, it happens at 2 GiB, while one chunk less works.

## Costs

`fork`, `push`, `pop` and `trim_top` cost the same at any depth, and a trim costs the same however many bytes it keeps. The calls below take a step for each of several things:

| Call | It takes a step for |
|-|-|
| `drop` | Each frame that it frees |
| `frame`, `edit_frame`, `fork_at`, `cut_back` | Each frame above the index or the depth |
| `shared_depth` | Each frame that just one of the two sees |
| `live_branches` | Each live branch, before it sorts them |
| `family` | Each member, and each of their frames above `depth`, however many of them see it, before it sorts them |
| `drop_family` | The same as `family`, and each frame that it frees |
| `forecast` | Each branch listed, and each frame that would be freed |

Other branches don't slow a family down, with one exception: **a live branch that has gone back out of a family may still cost it steps, as if it were a member, and so may all that's forked from that branch.** A branch goes back out when `pop` or `cut_back` takes it beneath the family's depth, or when `fork_at` starts it from a member, beneath that depth. At worst, that's a step for each live branch and each frame above `depth`.

Dropping 19,608 families among 262,144 branches took 32 ms in all. On one family of 100,000 forks, with a trunk of 100,000 frames, `family`, `forecast` and `drop_family` each took 8 to 10 ms. On one of 10 million branches and 60 million frames, each took 7 to 11 seconds.

bench/main.stet measured these on one core, as the best of six runs:

| Work | Time for each frame |
|-|-:|
| Push and pop 24 bytes | 16 ns |
| Fork, push and drop, on a trunk of 1,000 frames | 43 ns |
| The same at random, among 1,000 branches | 85 ns |
| The same, with frames of up to 2,000 bytes | 155 ns |
| The same, with small frames and 1,000,000 branches | 570 ns |
| Push, read and drop, in one branch of 20,000,000 frames | 41 ns |

## What's proved

These rules hold after any series of calls, for every capacity, chunk size and frame size. An importer has none of them to prove.

- **A branch sees exactly its own frames and those that it inherited, in order,** by every way of reading it. Starting, forking, pushing, allocating, popping, cutting back and trimming change that just as the table of calls says. What you write to a frame in place is what the branch then sees there, and its other frames stay as they were.
- **No call changes what another branch sees,** except that `drop_family` drops the whole family. Nor does writing to a frame in place. So a shared frame keeps its bytes until its final branch lets go of it.
- **A call fails only for the reasons listed above,** and then changes nothing. An edit, a trim or a call with a depth always fails if one of them applies.
- **Frames lie inside the region, and never overlap.** A fork takes no space there, and changes no bytes but one frame's reference count.
- **Space is given back at once, and exactly.** `used_bytes` is the total for the frames that some branch sees, and `free_bytes` for the chunks that none of those touches. Space in a chunk that still holds an older frame isn't free. It becomes a tail, which only a branch with that frame on top can use.
- **A push uses the tail whenever it can.** `tail_bytes` is the distance from the top frame to the end of its last chunk, or 0 if any frame lies there. A frame that doesn't fit there goes at the front of a stretch of free chunks, so a push never cuts one in two.
- **A trimmed frame begins where it did.** The trim gives back just the bytes that it cut off and the chunks that the frame no longer reaches. If it cut any off, the branch's tail then begins right after the frame.
- **Families and forecasts are exact.** `shared_depth`, `family`, `live_branches` and `drop_family` give just what the table says. Dropping a forecast's branches next, in any order or by `drop_family`, changes `used_bytes` and `free_bytes` by just what it said.
- **In its own region, a dropped branch never comes back.** `has` says false for it, and no other call accepts it. `branch_count` is the branches that were started or forked, less those that were dropped, and the region keeps exactly as many records as the highest that it has been.
- **`push`, `pop`, `trim_top`, `cut_back` and `drop` never allocate on the heap.** That isn't checked for a JavaScript build.

The claims are at the top of each method in cactus.stet, and their terms are in definitions.stet. Those about several calls, or about writing to a frame, are in proved.stet. Most are about a valid region, and it's proved too that a region starts valid and stays so.

The proofs are about one region, and about calls that return. They say nothing about time, or about which stretch of free chunks a push takes. They count records and not their bytes, which are in a list that keeps spare room as it grows and never shrinks. Inside the package, an index or a sum that isn't proved to be in range is checked at run time, and panics if it's out of range.

## What's only tested

- **Calls on live branches return,** without a panic or an endless loop, and a frame's overhead is 8 bytes. agreement.tests compares a region with a plain model of the spec after each of many random steps. It uses chunks of 16 bytes to 128 KiB, regions of up to 512 KiB and frames of up to 200,000 bytes.
- **The calls on families, and trims, are quick.** Four scripts in test/ (families, ruling_out, crowds and trims) allow a second for each piece of work, on up to a million frames or a quarter of a million branches. The random runs also check the rule on which branches can slow a family down.
- **Large searches work.** test/large.stet checks every frame of a million branches, and slow/largest_frame.stet pushes and trims the largest frame. test/long_search.stet checks that memory stays level through 20 million drops and forks.
- **The panics at the limits on a region, and the words of each error,** are tested in cactus.tests.
