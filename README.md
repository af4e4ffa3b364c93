# cactus

A stack allocator that forks. Each branch is a stack of variable-sized frames, and shares the ones beneath a fork with its relatives. So a search can keep many partial results alive, such as chains of sound changes that begin alike, and abandon them in any order.

Add the package with `stet add DIR scratch/cactus`, where DIR is this folder.

```stet
import scratch/cactus { Region }

fn main() {
  var region = Region.new(1 << 20)
  italian = region.new_branch()
  region.push(italian, "noctem")
  region.push(italian, "nocte")

  spanish = region.fork(italian)  // Nothing is copied.
  region.push(italian, "notte")   // This continues in the current chunk,
  region.push(spanish, "noite")   // so this starts a new one.
  region.push(spanish, "noche")

  region.drop(italian)  // The space of "notte" is free again.
  for frame in region.oldest_first(spanish) { Console.print(frame.utf8_lossy()) }
  region.drop(spanish)
}
```

That prints noctem, nocte, noite and noche. demo/main.stet is a whole search, from Latin words to Spanish ones. Build and run it with `stet build demo/main.stet -o tmp/demo && tmp/demo`.

## Calls

| Call | What it does |
|-|-|
| `Region.new(capacity, chunk_size: 256)` | Sets aside `capacity` bytes for frames, rounded down to whole chunks. `chunk_size` is a power of two, from 16 bytes to 4 GiB. |
| `new_branch()` | Starts a branch with no frames. |
| `fork(branch)` | Starts a branch that shares all of `branch`'s frames. Whichever of the two pushes first continues in the current chunk. |
| `drop(branch)` | Ends a branch, and gives back the space that only it was using. |
| `push(branch, bytes)` | Pushes a frame. Fails with `:region_full`, or with `:frame_too_large` at 4 GiB. |
| `allocate(branch, size)` | The same for a frame of zeros, which it returns for you to fill in place. |
| `pop(branch)` | Takes the top frame off this branch alone, even if it's shared. Returns false if there's none. |
| `trim_top(branch, length)` | Cuts the top frame down to its first `length` bytes, and gives back the rest. See [Trimming](#trimming). |
| `top(branch)`, `frame(branch, index)` | Read a frame, or return none. The oldest has index 0. |
| `oldest_first(branch)`, `newest_first(branch)` | All of a branch's frames, as a list or as an iterator. Neither copies their bytes. |
| `edit_top(branch)`, `edit_frame(branch, index)` | Return a frame to change in place. Fail with `:shared` while another branch can see it, or with `:no_such_frame`. |
| `depth(branch)`, `has(branch)`, `branch_count()` | How many frames a branch sees, whether it's still there, and how many branches there are. |
| `capacity()`, `used_bytes()`, `free_bytes()`, `tail_bytes(branch)` | The region's size, the bytes in frames, the bytes in no chunk, and the bytes of its chunk that a branch can still use. |

- A `Branch` is a small handle, which you can keep in a queue or a Map. Forgetting one frees nothing, so call `drop`. Using it after that panics. Use it only with its own region, since in another it may name some other branch.
- A frame that you read borrows the region. Copy what you need from it before you push.

## Trimming

If you don't know yet how long a word will be, ask for the most room that it could need, and trim the frame afterward. Keep that room well under `chunk_size`, or choose larger chunks.

```stet
region.allocate(branch, 40)[..4].copy_from("lupu")
region.trim_top(branch, 4)  // The branch's next push can use the other 36 bytes.
```

A request that doesn't fit in the branch's tail starts a new chunk, and the trim doesn't bring it back. So each chunk can lose about as many bytes as you ask for, and when that's near `chunk_size`, every word takes a whole chunk. Larger chunks cure that. This is how many words of 4 bytes fit on one branch in 1 MiB:

| `chunk_size` | Room asked for | Words |
|-:|-:|-:|
| 256 | Just 4 | 86,016 |
| 256 | 40 | 73,728 |
| 256 | 248 | 4,096 |
| 4,096 | 248 | 82,176 |

A trimmed frame stays where it is, even if it would now fit in an earlier chunk. The branch's tail begins right after it, and any chunks that it no longer reaches are free at once. A trim needs no free space, and costs the same at any depth, however many bytes it keeps.

At length 0 the frame is still there, and empty. At its own length nothing changes, and the call succeeds even if the frame is shared. A trim that fails changes nothing:

| It fails with | When |
|-|-|
| `:no_such_frame` | The branch has no frames. |
| `:no_such_length` | The length is below 0, or above the frame's own. |
| `:shared` | It would shorten a frame that another branch sees. Trim before you fork, or else pop the frame and push a shorter one. |

## Families

Two branches *share* a frame only if they see the very same one, through forks. Frames that were pushed separately aren't shared, even if their bytes are equal. A branch's *family* at a depth is every live branch that shares at least that many frames with it, itself included. At depth 0, that's every branch in the region.

This rules out one step, abandons every derivation that took it, and tries another:

```stet
import scratch/cactus { Region }

fn main() {
  var region = Region.new(1 << 20, chunk_size: 64)
  italian = region.new_branch()
  for word in ["noctem", "nocte"] { region.push(italian, word) }
  spanish = region.fork(italian)
  region.push(italian, "notte")
  region.push(spanish, "noite")
  french = region.fork(spanish)
  region.push(spanish, "noche")
  region.push(french, "nuit")
  var queue = region.live_branches()

  // Rule out "noite", the first step that `spanish` doesn't share with `italian`.
  before = region.shared_depth(spanish, italian)
  gain = region.forecast(region.family(spanish, before + 1))
  Console.print("{gain.used_bytes_fall} fewer bytes in frames, {gain.free_bytes_rise} more free")

  retry = region.fork_at(spanish, before)  // Fork first, while `spanish` is still live.
  dropped = Set.of(region.drop_family(spanish, before + 1))
  queue.retain(branch => not dropped.has(branch))
  region.push(retry, "nokte")
  queue.push(retry)

  for branch in queue {
    Console.print(region.oldest_first(branch).map(frame => frame.utf8_lossy()).join(" > "))
  }
}
```

It prints:

```text
38 fewer bytes in frames, 128 more free
noctem > nocte > notte
noctem > nocte > nokte
```

| Call | What it does | It takes a step for |
|-|-|-|
| `shared_depth(first, second)` | How many frames two branches share. For a branch and itself, that's its depth. | Each frame that just one of them sees |
| `fork_at(branch, depth)` | Starts a branch that shares just the oldest `depth` of `branch`'s frames. It's a fork like any other, and `branch` keeps all its frames. | Each frame above `depth` |
| `cut_back(branch, depth)` | Pops a branch until it has `depth` frames. | Each frame above `depth` |
| `family(branch, depth)` | Lists the family. | Each of its branches, and each of their frames above `depth`, however many of them see it |
| `live_branches()` | Lists every live branch. | Each live branch |
| `drop_family(branch, depth)` | Drops the branches that `family` would list, and returns that list. | The same as `family`, and each frame that it frees |
| `forecast(branches)` | What dropping just those branches would give back: `used_bytes` would fall by its `used_bytes_fall`, and `free_bytes` would rise by its `free_bytes_rise`. A branch that's listed twice counts once. | Each branch listed, and each frame that would be freed |

- Other branches don't slow a family down, with one exception: **a live branch that has gone back out of a family may still cost it steps, as if it were a member, and so may all that's forked from that branch.** A branch goes back out when `pop` or `cut_back` takes it beneath the family's depth, or when `fork_at` starts it from a member, beneath that depth. At worst, that's a step for each live branch and each frame above `depth`.
- A list has each branch once, in the order that they were started or forked. Sorting it is on top of the steps above.
- A depth is from 0 to the branch's own. Any other fails with `:no_such_depth`, and nothing changes.
- `shared_depth`, `family`, `live_branches` and `forecast` only read the region.
- All seven work when the region is full. `family`, `drop_family` and `forecast` use the heap while they run, in proportion to the live branches at most.

Dropping 19,608 families among 262,144 branches took 32 ms in all. On one family of 100,000 forks, with a trunk of 100,000 frames, `family`, `forecast` and `drop_family` each took 8 to 10 ms. On one of 10 million branches and 60 million frames, each took 7 to 11 seconds.

## Space and time

A frame takes its size plus 8 bytes, with no padding. A branch that can't continue in its chunk takes a whole new one, so choose a `chunk_size` that holds a few typical frames. A frame that's larger than that gets a chunk of several times the size, which needs that much free space in one piece. Frames never move, so drops can leave the free space in pieces that are too short for it. Outside the region, the package keeps 28 bytes for each `chunk_size` of capacity, and a table with a record of 40 bytes for each branch. A dropped branch's record is used again, so the table never has more records than the most branches that have been alive at once in that region. That bound is proved.

Two limits on memory give you no error to handle:
- **The capacity doesn't limit branches.** Forks succeed even in a full region, and each takes about 40 bytes outside it, so ten million take about 380 MiB. A fork whose push was refused is still alive, and still has to be dropped. To bound a search's whole memory, keep `branch_count()` under a limit of your own.
- **A region that can't be allocated ends the program,** with "The program ran out of memory". `Region.new` asks for the whole capacity at once, so that happens to 2^56 bytes with chunks of 4 GiB, though those arguments are allowed. In a build that isn't native, such as one for JavaScript, it happens at 2 GiB, while one chunk less works.

`fork`, `push` and `pop` cost the same at any depth, and `drop` takes a step for each frame that it frees. `frame` and `edit_frame` step down from the top. A frame of more than 32 chunks (8 KiB by default) may take a step for each free stretch of about its size, if none is twice as large. That can be slow in a large, crowded region, so choose a `chunk_size` that keeps most frames under that.

bench/main.stet measured these on one core, as the best of six runs:

| Work | Time for each frame |
|-|-:|
| Push and pop 24 bytes | 16 ns |
| Fork, push and drop, on a trunk of 1,000 frames | 43 ns |
| The same at random, among 1,000 branches | 85 ns |
| The same, with frames of up to 2,000 bytes | 155 ns |
| The same, with small frames and 1,000,000 branches | 570 ns |
| Push, read and drop, in one branch of 20,000,000 frames | 41 ns |

## What's proved

These hold after any series of calls, for every capacity, chunk size and frame size. Here a *chunk* is one `chunk_size` piece of the region, so a large frame reaches several.

**What a branch sees**
- A new branch sees no frames, and a fork sees the same ones as the original. A push adds one frame with the bytes that were given, and a pop takes off just the top one, if there is one.
- `depth`, `top`, `frame`, `oldest_first` and `newest_first` show exactly those frames, in order.
- A call on one branch never changes what another sees, except that `drop_family` drops the whole family. Nor does writing to a frame from `allocate`, `edit_frame` or `edit_top`. So a shared frame keeps its bytes until its final branch lets go of it.
- `allocate` returns the branch's new frame, full of zeros. `edit_frame` and `edit_top` return the frame that was asked for. What you write there is what the branch then sees, and its other frames stay as they were.
- An edit fails with `:shared` exactly when another branch sees that frame, and with `:no_such_frame` exactly when there's none.

**Space**
- Frames lie inside the region, and never overlap.
- `used_bytes` is the total for the frames that some branch sees, with their overhead. `free_bytes` is the total of the chunks that none of those frames touches.
- So a pop or a drop at once gives back just the frames that no branch sees any longer. If their chunk still holds an older frame, it isn't free: their space becomes a tail, which only a branch with that frame on top can use.
- A fork takes no space from the region, and the only bytes there that it changes are one frame's reference count.
- `tail_bytes` is the distance from a branch's top frame to the end of its chunk, or 0 if any frame lies there. A frame that fits there is never refused, goes right after the top frame, and takes no new chunk.
- Any other frame starts a new chunk, at the front of a stretch of free ones. So a push never cuts a stretch in two, though drops can leave many short ones.
- A push is refused only if the frame has 4 GiB or more, or fits neither in the branch's tail nor in any one stretch of free chunks. Then nothing changes.
- `push`, `pop`, `trim_top`, `cut_back` and `drop` never allocate on the heap. That isn't checked for a JavaScript build.

**Trimming**
- After a trim, the branch's newest frame is exactly the first `length` bytes of what it was, and begins where it did. Its older frames are the very same ones, with the same bytes.
- `used_bytes` falls by just the bytes that were cut off, and `free_bytes` rises by just the chunks that the frame no longer reaches. If any bytes were cut off, the branch's tail then runs from the shorter frame to the end of its last chunk.
- A trim fails in exactly the three cases under [Trimming](#trimming), each with its own error. Nothing changes if it fails, or if `length` is the frame's own.

**Families**
- `shared_depth` is the number of frames that both branches see.
- A branch from `fork_at` sees just the oldest `depth` frames of the original, and they're the very same ones. So does a branch after `cut_back`.
- `family` lists exactly the live branches that share at least `depth` frames with the given one, and `live_branches` lists exactly the live ones. Each appears once, earliest first.
- `drop_family` returns that same family. Every branch in it is then dropped, and every other is still live and sees what it saw.
- A forecast is exact. Dropping its branches next, in any order or by `drop_family`, changes `used_bytes` and `free_bytes` by just what it said.
- A depth is refused exactly when it's below 0 or above the branch's own, and then nothing changes.

**Handles**
- In its own region, a dropped branch never comes back. `has` says false for it, and no other call accepts it.
- `branch_count` starts at 0, goes up by one for a new branch or a fork and down by one for each branch that's dropped, and otherwise stays the same.
- The branch table has exactly as many records as the highest that `branch_count` has been, however many branches have come and gone, and in whatever order.

The claims are at the top of each method in cactus.stet, with their terms in definitions.stet. Those about several calls, or about writing to a frame, are in proved.stet. Most are about a valid region, and it's proved too that a region starts valid and stays so. An importer has none of this to prove.

### Where the proofs stop

- They're about calls that return. That a call on a live branch never panics or loops forever is only tested.
- They're about one region. Nothing stops a handle from naming a branch of another.
- They count the branch table's records, and not its bytes. The table is a list, which keeps spare room as it grows and never shrinks.
- They say nothing about time, or about which stretch of free chunks a push takes.

## What's checked at run time

A dropped handle panics. So does a capacity or an `allocate` size that's below 0 or above 2^56, a `chunk_size` that isn't allowed, and a region of 2^32 chunks or more. Inside the package, so does an index or a sum that's out of range, such as a reference count that would pass 32 bits.

## What's only tested

Random runs (agreement.tests) compare the whole region, after every step, with a plain model of the spec (model.tests). They write to frames in place, and use chunks from 16 bytes to 128 KiB, regions of up to 512 KiB and frames of up to 200,000 bytes. Besides the rules above, they check that calls return, and that a frame's overhead is 8 bytes.

The cost of the calls on families is only tested, against limits of a second. test/families.stet times them on 100,000 branches and 100,000 frames. test/ruling_out.stet drops many small families in wide searches, and test/crowds.stet does so in searches that it draws at random, beside wide and deep crowds. The runs against the model check that only a branch that has gone back out of a family, or a fork of one, ever comes between its members in the order that they're searched.

The cost of a trim is only tested too. test/trims.stet allows a second for a million trims on a branch of a million frames, and another for a million on a frame of 64 MiB.

test/large.stet checks every frame of a million branches, and slow/largest_frame.stet pushes and trims the largest frame. test/long_search.stet checks that memory stays level through 20 million drops and forks, with 1,000 forks alive.
