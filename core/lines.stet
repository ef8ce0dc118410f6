// Waiting lines that give out their members by lowest key, and never allocate.
//
// A line is a pairing heap, whose links are kept beside its members, in a Links that any number of
// lines can share. Joining takes constant time, and leaving takes logarithmic time, amortized. But
// keys mostly arrive in order, and then the heap is a plain chain, which is left in constant time.

// A member's position in a Links.
pub type Member = u32

// Stands for a missing link. An optional would make a Node a third larger.
pub const nobody: Member = 0xffff_ffff

// `before` is the parent of a first child, and the previous sibling of any other.
type Node {
  key: Int = 0,
  child: Member = nobody,
  sibling: Member = nobody,
  before: Member = nobody,
}

pub type Links { nodes: List<Node> = [] }

// `newest` is the last member that joined, unless it has left.
pub type Line { root: Member = nobody, newest: Member = nobody }

pub fn Line.new() -> Line { Line {} }

pub fn Line.is_empty(self) -> Bool { @root == nobody }

// Returns a member that has the lowest key.
pub fn Line.first(self) -> Member? {
  if @is_empty() { none } else { @root }
}

pub fn Links.new() -> Links { Links {} }

// Makes room for one more member. They're numbered from 0.
pub fn Links.add_member(edit self) {
  require @nodes.size < nobody

  @nodes.push(Node {})
}

// Returns the key that a member last joined with.
pub fn Links.key(self, member: Member) -> Int { @nodes[member].key }

// The member mustn't be in any line of this Links.
pub fn Links.join(edit self, edit line: Line, member: Member, key: Int) {
  claim never allocates

  @nodes[member] = Node { key }
  if line.is_empty() {
    line.root = member
  } else if line.newest != nobody and @key(line.newest) <= key {
    @adopt(line.newest, member)
  } else {
    line.root = @merge(line.root, member)
  }

  line.newest = member
}

// The member has to be in this line, but needn't be its first.
pub fn Links.leave(edit self, edit line: Line, member: Member) {
  claim never allocates

  if line.newest == member { line.newest = nobody }
  orphans = @merge_siblings(@nodes[member].child)
  if member == line.root {
    line.root = orphans
    return
  }

  // No orphan has a lower key than the root, so they can go right under it.
  @detach(member)
  if orphans != nobody { @adopt(line.root, orphans) }
}

fn Links.adopt(edit self, parent: Member, child: Member) {
  sibling = replace(edit @nodes[parent].child, child)
  @nodes[child].before = parent
  @nodes[child].sibling = sibling
  if sibling != nobody { @nodes[sibling].before = child }
}

fn Links.detach(edit self, member: Member) {
  Node { sibling, before, .. } = @nodes[member]
  if sibling != nobody { @nodes[sibling].before = before }
  edit previous = @nodes[before]
  if previous.child == member { previous.child = sibling } else { previous.sibling = sibling }
}

// Joins two trees, and returns the new root. A root's `sibling` and `before` mean nothing.
fn Links.merge(edit self, a: Member, b: Member) -> Member {
  (parent, child) = if @key(a) <= @key(b) { (a, b) } else { (b, a) }
  @adopt(parent, child)
  parent
}

// Joins a row of siblings into one tree: in pairs from the left, and then the pairs from the right.
fn Links.merge_siblings(edit self, first: Member) -> Member {
  var pairs = nobody, tree = first
  while tree != nobody and @nodes[tree].sibling != nobody {
    second = @nodes[tree].sibling
    rest = @nodes[second].sibling
    pair = @merge(tree, second)
    @nodes[pair].sibling = pairs
    pairs = pair
    tree = rest
  }

  while pairs != nobody {
    pair = pairs
    pairs = @nodes[pair].sibling
    tree = if tree == nobody { pair } else { @merge(pair, tree) }
  }

  tree
}
