// The live frames as proofs see them: a tree in which each frame sits on the one below it. None of
// this is compiled.

part proofs/tree

// `path` lists the frames that a branch sees if this is its top, oldest first.
pub spec data Node { size: Int, below: Int, path: List<Int> }

// A frame's number is its index in `nodes`, where 0 is the ground. No path is longer than `height`.
pub spec data Tree { nodes: List<Node?>, height: Int }

pub spec fn Tree.empty(end: Int) -> Tree {
  Tree { nodes: range_list(0, end).map(_ => no_node()), height: 0 }
}

spec fn no_node() -> Node? { none }

// Every frame's number is less than this.
pub spec fn Tree.end(self) -> Int { @nodes.size }

pub spec fn Tree.has(self, frame: Int) -> Bool { 0 <= frame < @end() and @nodes[frame] is not none }

pub spec fn Tree.is_top(self, frame: Int) -> Bool { frame == 0 or @has(frame) }

pub spec fn Tree.node(self, frame: Int) -> Node {
  if 0 <= frame < @end() and @nodes[frame] is some(node) {
    node
  } else {
    Node { size: 0, below: 0, path: [] }
  }
}

pub spec fn Tree.below(self, frame: Int) -> Int { @node(frame).below }

pub spec fn Tree.path(self, top: Int) -> [Int] { @node(top).path }

pub spec fn Tree.depth(self, top: Int) -> Int { @path(top).size }

pub spec fn Tree.sees(self, top: Int, frame: Int) -> Bool { @path(top).has(frame) }

// What the top would be if it only had `depth` frames.
pub spec fn Tree.top_at(self, top: Int, depth: Int) -> Int {
  if 0 < depth <= @depth(top) { @path(top)[depth - 1] } else { 0 }
}

// How many frames both tops see.
pub spec fn Tree.in_common(self, first: Int, second: Int) -> Int {
  opaque
  @path(first).count(frame => @sees(second, frame))
}

// How many frames sit directly on this one.
pub spec fn Tree.children(self, frame: Int) -> Int {
  opaque

  claim result >= 0

  @nodes.count(node => sits_on(node, frame))
}

spec fn sits_on(node: Node?, frame: Int) -> Bool { node is some(found) and found.below == frame }

pub spec fn Tree.is_valid(self) -> Bool {
  @end() > 0 and not @has(0) and @height >= 0 and every frame in 0..@end() {
    if @has(frame) { @is_rooted(frame) }
  }
}

spec fn Tree.is_rooted(self, frame: Int) -> Bool {
  opaque
  @is_top(@below(frame))
    and @path(frame) == @path(@below(frame)) + [frame]
    and @depth(frame) <= @height
}

pub spec fn Tree.with_frame(self, frame: Int, size: Int, below: Int) -> Tree {
  if not 0 <= frame < @end() { return self }
  node = Node { size, below, path: @path(below) + [frame] }
  Tree { nodes: @nodes.with_item_at(frame, node), height: @height + 1 }
}

pub spec fn Tree.without(self, frame: Int) -> Tree {
  if not 0 <= frame < @end() { return self }
  Tree { ..self, nodes: @nodes.with_item_at(frame, none) }
}
