// Why the links of core/lines.stet always form heaps. None of this is compiled.

part of lines

// A member is `out` of every line, at the `top` of a tree, or `linked` to the one before it. While
// siblings are being merged, the first of their row is its `head`.
spec type Role = out | top | head | linked

// Neither this member nor a later sibling has a key below `floor`. `rank` rises along every link,
// so there are no cycles.
spec data Tag { role: Role, line: Int = 0, floor: Int = 0, rank: Int = 0 }

spec data Tags { of: List<Tag> }

spec fn Tags.with_tag(self, member: Int, tag: Tag) -> Tags {
  if 0 <= member < @of.size { Tags { of: @of.with_item_at(member, tag) } } else { self }
}

// For any role but `linked`.
spec fn Tags.with_role(self, member: Int, role: Role) -> Tags {
  tag = @of.get(member) else return self
  @with_tag(member, Tag { ..tag, role, rank: 0 })
}

// Doubling the ranks makes room for one between the parent's and its first child's.
spec fn Tags.with_child(self, parent: Int, child: Int, floor: Int) -> Tags {
  above = @of.get(parent) else return self
  Tags { of: @of.map(tag => Tag { ..tag, rank: 2 * tag.rank }) }.with_tag(child, Tag {
    role: :linked,
    line: above.line,
    floor,
    rank: 2 * above.rank + 1,
  })
}

spec fn Links.has_role(self, member: Int, role: Role) -> Bool {
  @tags.of.get(member) is some(tag) and tag.role == role
}

spec fn is_forest<K: Ranked + Plain>(nodes: [Node<K>], tags: [Tag]) -> Bool {
  opaque
  nodes.size == tags.size and nodes.size <= nobody and every member in 0..nodes.size {
    (node, tag) = (nodes[member], tags[member])
    tag.role == :out
      or ((if tag.role == :linked { tag.rank > 0 } else { tag.rank == 0 })
        and leads_to(nodes, tags, member, node.child, node.key.rank())
        and (tag.role == :top
          or (tag.floor <= node.key.rank()
            and leads_to(nodes, tags, member, node.sibling, tag.floor)
            and (node.child == nobody or node.child != node.sibling)))
        and (tag.role != :linked or is_reached(nodes, tags, member, node.before)))
  }
}

spec fn leads_to<K: Ranked + Plain>(
  nodes: [Node<K>],
  tags: [Tag],
  from: Int,
  to: Int,
  floor: Int,
) -> Bool {
  require nodes.size == tags.size, 0 <= from < nodes.size, to >= 0

  to == nobody
    or (to < nodes.size
      and nodes[to].before == from
      and tags[to].role == :linked
      and tags[to].line == tags[from].line
      and tags[to].floor >= floor
      and tags[to].rank > tags[from].rank)
}

spec fn is_reached<K: Ranked + Plain>(
  nodes: [Node<K>],
  tags: [Tag],
  member: Int,
  from: Int,
) -> Bool {
  require nodes.size == tags.size, from >= 0

  from < nodes.size
    and tags[from].role != :out
    and (nodes[from].child == member or (tags[from].role != :top and nodes[from].sibling == member))
}

// One top has become linked, and any other still has its place in a stack.
spec fn only_linked<K: Ranked + Plain>(before: Links<K>, after: Links<K>, child: Int) -> Bool {
  after.size() == before.size()
    and same_places(before, after, except: nobody)
    and after.has_role(child, :linked)
    and every member in 0..before.size() {
      member == child
        or (after.tags.of.get(member)?.role == before.tags.of.get(member)?.role
          and (not before.has_role(member, :top)
            or after.nodes[member].sibling == before.nodes[member].sibling))
    }
}

// The row that began at `first` is now `tree` and those in `stack`, and no other role has changed.
spec fn is_regrouping<K: Ranked + Plain>(
  before: Links<K>,
  after: Links<K>,
  first: Int,
  tree: Int,
  stack: [Member],
) -> Bool {
  after.size() == before.size()
    and same_places(before, after, except: nobody)
    and (every top in stack { top != tree })
    and every member in 0..before.size() {
      if member == tree or stack.has(u32(member)) {
        (member == first or before.has_role(member, :linked))
          and before.line_of(member) == before.line_of(first)
      } else if member == first {
        after.has_role(member, :linked)
      } else {
        after.tags.of.get(member)?.role == before.tags.of.get(member)?.role
      }
    }
}

// The tops in `stack` are chained by their `sibling` links, from the last back to the first.
spec fn Links.is_stack(self, last: Member, stack: [Member]) -> Bool {
  last == (stack.last() else nobody)
    and (every at, top in stack {
      top < @size()
        and @has_role(top, :top)
        and @nodes[top].sibling == if at == 0 { nobody } else { stack[at - 1] }
    })
    and every j in 0..stack.size {
      every i in 0..j { stack[i] != stack[j] }
    }
}

// Following `before` from any member of a line leads to its root, and the keys never rise.
proof fn is_under_root<K: Ranked + Plain>(links: Links<K>, line: Line, member: Int) {
  require links.agrees_with(line)
  decreases max(links.tags.of.get(member)?.rank else 0, 0)
  claim if links.is_in(line.name, member) {
    line.root != nobody
      and (member == line.root
        or links.key_of(line.root) <= links.tags.of[member].floor <= links.key_of(member))
  }

  if links.has_role(member, :linked) { is_under_root(links, line, links.nodes[member].before) }
}
