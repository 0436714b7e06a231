// What a walk over the tree has seen, part of the way through.

part of scorecard

// `after` is a pending entry with this scale, or is unchanged if there's no such scale.
spec fn is_entered(scale: Scale?, before: Entry?, after: Entry?) -> Bool {
  if scale is none { return after == before }
  after is some(entry) and entry.scale == scale and entry.mark is :pending
}

proof fn names_start_with(nodes: [Node], earlier: Int, end: Int) {
  require 0 <= earlier <= end <= nodes.size

  claim names_among(nodes, earlier).is_prefix_of(names_among(nodes, end))

  if earlier < end { names_start_with(nodes, earlier, end - 1) }
}

proof fn names_come_from_children(nodes: [Node], end: Int) {
  require 0 <= end <= nodes.size

  claim every name in names_among(nodes, end) {
    any i in 0..end { names_in(nodes[i]).has(name) }
  }

  if end > 0 { names_come_from_children(nodes, end - 1) }
}
