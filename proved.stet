// Laws about several calls. This file is only here for its proofs, and users can't import it.
import ./cactus { Branch, Region }

pub type Call =
  | new_branch
  | fork(Branch)
  | drop(Branch)
  | push(Branch, List<u8>)
  | allocate(Branch, Size)
  | pop(Branch)
  | overwrite(Branch, Int, u8)

// A dropped branch never comes back, whatever is done to the region afterward.
pub fn drop_then_call(edit region: Region, dropped: Branch, calls: [Call]) {
  claim not region.has(dropped)

  region.drop(dropped)
  for call in calls {
    invariant region.has_dropped(dropped)

    match call {
      :new_branch => _ = region.new_branch()
      :fork(branch) => _ = region.fork(branch)
      :drop(branch) => region.drop(branch)
      :push(branch, bytes) => region.push(branch, bytes) catch _ { continue }
      :allocate(branch, size) => _ = region.allocate(branch, size) catch _ { continue }
      :pop(branch) => region.pop(branch)
      :overwrite(branch, index, byte) => region.edit_frame(branch, index).fill(byte) catch _ {
        continue
      }
    }
  }
}
