# cactus

A stack allocator that forks. Each branch is a stack of variable-sized frames, and shares the ones beneath a fork with its relatives. So a search can keep many partial results alive, such as chains of sound changes that begin alike, and abandon them in any order.

Add the package with `stet add DIR scratch/cactus`, where DIR is this folder.

```stet
import scratch/cactus { Region }

fn main() {
  var region = Region.new(1 << 20)
  italian = region.new_branch()
  region.push(italian, "noctem")
  region.push(italian, "nocte")

  spanish = region.fork(italian)  // Nothing is copied.
  region.push(italian, "notte")   // This continues in the current chunk,
  region.push(spanish, "noite")   // so this starts a new one.
  region.push(spanish, "noche")

  region.drop(italian)  // The space of "notte" is free again.
  for frame in region.oldest_first(spanish) { Console.print(frame.utf8_lossy()) }
  region.drop(spanish)
}
```

That prints noctem, nocte, noite and noche. demo/main.stet is a whole search, from Latin words to Spanish ones. Build and run it with `stet build demo/main.stet -o tmp/demo && tmp/demo`.

## Calls

| Call | What it does |
|-|-|
| `Region.new(capacity, chunk_size: 256)` | Sets aside `capacity` bytes, rounded down to whole chunks. `chunk_size` is a power of two, from 16 bytes to 4 GiB. |
| `new_branch()` | Starts a branch with no frames. |
| `fork(branch)` | Starts a branch that shares all of `branch`'s frames. Whichever of the two pushes first continues in the current chunk. |
| `drop(branch)` | Ends a branch, and gives back the space that only it was using. |
| `push(branch, bytes)` | Pushes a frame. Fails with `:region_full`, or with `:frame_too_large` at 4 GiB. |
| `allocate(branch, size)` | The same for a frame of zeros, which it returns for you to fill in place. |
| `pop(branch)` | Takes the top frame off this branch alone, even if it's shared. Returns false if there's none. |
| `top(branch)`, `frame(branch, index)` | Read a frame, or return none. The oldest has index 0. |
| `oldest_first(branch)`, `newest_first(branch)` | All of a branch's frames, as a list or as an iterator. Neither copies their bytes. |
| `edit_top(branch)`, `edit_frame(branch, index)` | Return a frame to change in place. Fail with `:shared` while another branch can see it, or with `:no_such_frame`. |
| `depth(branch)`, `has(branch)`, `branch_count()` | How many frames a branch sees, whether it's still there, and how many branches there are. |
| `capacity()`, `used_bytes()`, `free_bytes()`, `tail_bytes(branch)` | The region's size, the bytes in frames, the bytes in no chunk, and the bytes of its chunk that a branch can still use. |

- A `Branch` is a small handle, which you can keep in a queue or a Map. Forgetting one frees nothing, so call `drop`. Using it after that panics. Use it only with its own region, since in another it may name some other branch.
- A frame that you read borrows the region. Copy what you need from it before you push.

## Space and time

A frame takes its size plus 8 bytes, with no padding. A branch that can't continue in its chunk takes a whole new one, so choose a `chunk_size` that holds a few typical frames. A frame that's larger than that gets a chunk of several times the size, which needs that much free space in one piece. Frames never move. Outside the region, the package keeps 28 bytes for each `chunk_size` of capacity, and a small record for each branch.

`fork`, `push` and `pop` cost the same at any depth, and `drop` takes a step for each frame that it frees. `frame` and `edit_frame` step down from the top. A push that's larger than a chunk may have to look through the free space, if little of it is in large pieces.

bench/main.stet measured these on one core, as the best of six runs:

| Work | Time for each frame |
|-|-:|
| Push and pop 24 bytes | 9 ns |
| Fork, push and drop, on a trunk of 1,000 frames | 17 ns |
| The same at random, among 1,000 branches | 47 ns |
| The same, with frames of up to 2,000 bytes | 90 ns |
| The same, with small frames and 1,000,000 branches | 390 ns |
| Push, read and drop, in one branch of 20,000,000 frames | 24 ns |

## What's proved

These hold for every call that doesn't panic.

- A fork is a new branch with the same top frame and depth as the original. It takes no space from the region, and the only bytes there that it changes are one frame's reference count.
- After `push`, the branch is one frame deeper, and its top frame holds the bytes that were given. The same goes for `allocate`, with zeros.
- A frame that fits in what `tail_bytes` reports is never refused, goes right after the branch's top frame, and takes no new chunk. That `tail_bytes` is right is only tested.
- A refused push changes no branch and no frame.
- A dropped branch never comes back, whatever is done later (proved.stet), and dropping it ends no other branch.
- `push`, `pop` and `drop` never allocate on the heap.

## What's only tested

- A branch sees exactly its own frames and those it inherited, in order.
- Shared frames can't be edited, and last until their final branch is gone.
- A pop or a drop gives back exactly the space that nothing else uses.
- Chunks never overlap, and a push is refused only if there's no place for it.

Random runs compare each of those, after every step, with a plain model of the spec (model.tests). test/large.stet checks every frame of a million branches, and slow/largest_frame.stet pushes the largest frame. Indexes, arithmetic and handles are checked at run time, so the package isn't proved never to panic.
