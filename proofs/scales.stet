// Each item's entry in a card has the scale that the outline gives it.

part of scorecard

// Each item at or below `node` is marked on the scale that it was described with.
spec fn has_scales(node: Node, entries: Entries) -> Bool {
  match node.kind {
    :item(scale) => entries.get(node.name)?.scale == scale
    :category(group) => every child in group.children { has_scales(child, entries) }
  }
}

proof fn card_has_scales(card: Scorecard) {
  claim has_scales(card.root, card.entries)

  scales_are_found(card.root, card.entries)
}

proof fn scales_are_found(node: Node, entries: Entries) {
  require names_in(node).all_distinct(name => name)
  require every name: Text {
    if scale_named(node, name) is some(scale) { entries.get(name)?.scale == scale }
  }

  claim has_scales(node, entries)

  if node.kind is :category(group) {
    scales_are_found_among(group.children, entries, group.children.size)
  }
}

proof fn scales_are_found_among(nodes: [Node], entries: Entries, end: Int) {
  require 0 <= end <= nodes.size, names_among(nodes, end).all_distinct(name => name)
  require every name: Text {
    if scale_among(nodes, name, end) is some(scale) { entries.get(name)?.scale == scale }
  }

  claim every i in 0..end { has_scales(nodes[i], entries) }

  if end > 0 {
    // No two share a name, so the last node hides no scale of those before it.
    prove every name: Text {
      if scale_among(nodes, name, end - 1) is some(scale) { entries.get(name)?.scale == scale }
    } by {
      scale_is_listed_among(nodes, name, end - 1)
      scale_is_listed(nodes[end - 1], name)
    }

    scales_are_found_among(nodes, entries, end - 1)
    scales_are_found(nodes[end - 1], entries)
  }
}

proof fn scale_is_listed(node: Node, name: Text) {
  claim scale_named(node, name) is none or names_in(node).has(name)

  if node.kind is :category(group) {
    scale_is_listed_among(group.children, name, group.children.size)
  }
}

proof fn scale_is_listed_among(nodes: [Node], name: Text, end: Int) {
  require 0 <= end <= nodes.size

  claim scale_among(nodes, name, end) is none or names_among(nodes, end).has(name)

  if end > 0 {
    scale_is_listed(nodes[end - 1], name)
    scale_is_listed_among(nodes, name, end - 1)
  }
}
