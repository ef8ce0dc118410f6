// Waiting lines that give out their members by lowest key, and never allocate.
//
// A line is a pairing heap, whose links are kept beside its members, in a Links that any number of
// lines can share. Joining takes constant time, and leaving takes logarithmic time, amortized. But
// keys mostly arrive in order, and then the heap is a plain chain, which is left in constant time.

part forest

// A member's position in a Links.
pub type Member = u32

// Stands for a missing link. An optional would make a Node a third larger.
pub const nobody: Member = 0xffff_ffff

// Keys are compared by their ranks. A rank is wide enough for one Int, and another to break ties.
pub trait Ranked { rank(self) -> i128 }

pub Int is Ranked {
  fn rank(self) -> i128 { self }
}

// `before` is the parent of a first child, and the previous sibling of any other.
type Node<K: Ranked + Plain> {
  key: K,
  child: Member = nobody,
  sibling: Member = nobody,
  before: Member = nobody,
}

// `tags` is only for proofs, and core/forest.stet says what it means.
pub type Links<K: Ranked + Plain = Int> {
  nodes: List<Node<K>> = [],
  tags: ProofOnly<Tags> = proof_only(Tags { of: [] }),
}
  claim is_forest(@nodes, @tags.of)

// `newest` is the last member that joined, unless it has left. Proofs tell the lines of one Links
// apart by their names.
pub type Line { pub readonly name: ProofOnly<Int>, root: Member = nobody, newest: Member = nobody }

pub fn Line.new(name: ProofOnly<Int>) -> Line {
  claim result.name == name and result.is_empty()
  claim every links: Links {
    if every member in 0..links.size() { not links.is_in(name, member) } {
      links.agrees_with(result)
    }
  }

  Line { name }
}

pub fn Line.is_empty(self) -> Bool { @root == nobody }

// Returns a member that has the lowest key.
pub fn Line.first(self) -> Member? {
  if @is_empty() { none } else { @root }
}

pub fn Links.new() -> Links<K> {
  claim result.size() == 0

  Links {}
}

// Makes room for one more member. They're numbered from 0. Its key means nothing until it joins.
pub fn Links.add_member(edit self, key: K) {
  require @nodes.size < nobody
  claim @size() == (old self).size() + 1 and @line_of((old self).size()) is none
  claim same_places(old self, self, except: (old self).size())
  claim every line: Line {
    if (old self).agrees_with(line) { @agrees_with(line) }
  }

  @nodes.push(Node { key })
  @tags = proof_only(Tags { of: @tags.of + [Tag { role: :out }] })
}

// Returns the key that a member last joined with.
pub fn Links.key(self, member: Member) -> K {
  claim result.rank() == @key_of(member)

  @nodes[member].key
}

pub fn Links.join(edit self, edit line: Line, member: Member, key: K) {
  proved require @agrees_with(line) and @line_of(member) is none
  claim never allocates
  claim terminates
  claim @is_in(line.name, member) and @key_of(member) == key.rank()
  claim @size() == (old self).size() and same_places(old self, self, except: member)
  claim @agrees_with(line) and line.name == old line.name
  claim keeps_other_lines(old self, self, line.name)

  @nodes[member] = Node { key }
  @tags = proof_only(@tags.with_tag(member, Tag { role: :top, line: line.name }))
  if line.is_empty() {
    line.root = member
  } else if line.newest != nobody and @key(line.newest).rank() <= key.rank() {
    @adopt(line.newest, member)
  } else {
    line.root = @merge(line.root, member)
  }

  line.newest = member
}

// The member needn't be the line's first.
pub fn Links.leave(edit self, edit line: Line, member: Member) {
  proved require @agrees_with(line) and @is_in(line.name, member)
  claim never allocates
  claim terminates
  claim @line_of(member) is none
  claim @size() == (old self).size() and same_places(old self, self, except: member)
  claim @agrees_with(line) and line.name == old line.name
  claim keeps_other_lines(old self, self, line.name)

  proof first_is_lowest(self, line)
  if line.newest == member { line.newest = nobody }
  first_child = @nodes[member].child
  @detach(member, is_root: member == line.root)
  orphans = @merge_siblings(first_child)
  if member == line.root {
    line.root = orphans
  } else if orphans != nobody {
    // No orphan has a lower key than the root, so they can go right under it.
    @adopt(line.root, orphans)
  }
}

fn Links.adopt(edit self, parent: Member, child: Member) {
  proved require parent != child and @has_role(child, :top) and @line_of(parent) == @line_of(child)
  proved require @has_role(parent, :top) or @nodes[child].child == nobody
  proved require @key_of(parent) <= @key_of(child)
  claim only_linked(old self, self, child)

  sibling = replace(edit @nodes[parent].child, child)
  @nodes[child].before = parent
  @nodes[child].sibling = sibling
  if sibling != nobody { @nodes[sibling].before = child }
  @tags = proof_only(@tags.with_child(parent, child, @nodes[parent].key.rank()))
}

// Takes a member out, and leaves its children as a row of their own.
fn Links.detach(edit self, member: Member, is_root: Bool) {
  proved require @has_role(member, if is_root { :top } else { :linked })
  claim @nodes.size == old @nodes.size and same_places(old self, self, except: member)
  claim identical(
    @tags,
    (old @tags).with_role(member, :out).with_role(old @nodes[member].child, :head),
  )

  Node { child, sibling, before, .. } = @nodes[member]
  @tags = proof_only(@tags.with_role(member, :out).with_role(child, :head))
  if is_root { return }
  if sibling != nobody { @nodes[sibling].before = before }
  edit previous = @nodes[before]
  if previous.child == member { previous.child = sibling } else { previous.sibling = sibling }
}

// Joins two trees, and returns the new root. A root's `sibling` and `before` mean nothing.
fn Links.merge(edit self, a: Member, b: Member) -> Member {
  proved require a != b and @has_role(a, :top) and @has_role(b, :top) and @line_of(a) == @line_of(b)
  claim result == a or result == b
  claim only_linked(old self, self, if result == a { b } else { a })

  (parent, child) = if @key(a).rank() <= @key(b).rank() { (a, b) } else { (b, a) }
  @adopt(parent, child)
  parent
}

// Joins a row of siblings into one tree: in pairs from the left, and then the pairs from the right.
fn Links.merge_siblings(edit self, first: Member) -> Member {
  proved require first == nobody or @has_role(first, :head)
  claim (result == nobody) == (first == nobody)
  claim result == nobody or @has_role(result, :top)
  claim is_regrouping(old self, self, first, result, [])

  var pairs = nobody, tree = first
  spec var stack: List<Member> = []
  while tree != nobody and @nodes[tree].sibling != nobody {
    invariant is_forest(@nodes, @tags.of)
    invariant tree == nobody or @has_role(tree, :head)
    invariant is_regrouping(old self, self, first, tree, stack) and @is_stack(pairs, stack)
    invariant (first == nobody) == (tree == nobody and pairs == nobody)
    decreases @size() - stack.size

    second = @nodes[tree].sibling
    rest = @nodes[second].sibling
    @tags = proof_only(@tags.with_role(tree, :top).with_role(second, :top).with_role(rest, :head))
    pair = @merge(tree, second)
    @nodes[pair].sibling = pairs
    spec stack = stack + [pair]
    proof pigeonhole_in_range(stack, top => Int(top), 0, @size())
    pairs = pair
    tree = rest
  }

  @tags = proof_only(@tags.with_role(tree, :top))
  while pairs != nobody {
    invariant is_forest(@nodes, @tags.of)
    invariant tree == nobody or @has_role(tree, :top)
    invariant is_regrouping(old self, self, first, tree, stack) and @is_stack(pairs, stack)
    invariant (first == nobody) == (tree == nobody and pairs == nobody)
    decreases stack.size

    pair = pairs
    pairs = @nodes[pair].sibling
    spec stack = stack[..stack.size - 1]
    tree = if tree == nobody { pair } else { @merge(pair, tree) }
  }

  tree
}

// The claims above are written in terms of these definitions, which are never compiled.

pub spec fn Links.size(self) -> Int { @nodes.size }

// The name of the line that a member is in.
pub spec fn Links.line_of(self, member: Int) -> Int? {
  if @tags.of.get(member) is some(tag) and tag.role != :out { tag.line } else { none }
}

pub spec fn Links.is_in(self, name: Int, member: Int) -> Bool { @line_of(member) == some(name) }

pub spec fn Links.key_of(self, member: Int) -> Int {
  if @nodes.get(member) is some(node) { node.key.rank() } else { 0 }
}

// All the members that joined this line, and haven't left, are in the tree under its root.
pub spec fn Links.agrees_with(self, line: Line) -> Bool {
  opaque
  (line.root == nobody or (@is_in(line.name, line.root) and @has_role(line.root, :top)))
    and (line.newest == nobody or @is_in(line.name, line.newest))
    and every member in 0..@size() {
      if @is_in(line.name, member) { member == line.root or @has_role(member, :linked) }
    }
}

pub spec fn same_places<K: Ranked + Plain>(before: Links<K>, after: Links<K>, except: Int) -> Bool {
  every member in 0..before.size() {
    member == except
      or (after.line_of(member) == before.line_of(member)
        and after.key_of(member) == before.key_of(member))
  }
}

pub spec fn keeps_other_lines<K: Ranked + Plain>(
  before: Links<K>,
  after: Links<K>,
  name: Int,
) -> Bool {
  every other: Line {
    if other.name != name and before.agrees_with(other) { after.agrees_with(other) }
  }
}

// A line has a first member unless it has none at all, and no other has a lower key.
pub proof fn first_is_lowest<K: Ranked + Plain>(links: Links<K>, line: Line) {
  require links.agrees_with(line)
  claim if line.first() is some(first) { links.is_in(line.name, first) }
  claim every member in 0..links.size() {
    if links.is_in(line.name, member) {
      line.first() is some(first) and links.key_of(first) <= links.key_of(member)
    }
  } by {
    is_under_root(links, line, member)
  }
}
