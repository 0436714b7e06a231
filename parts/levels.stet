// Finds the lowest level that gives a score, and so the level of each minimum.

part of scorecard

// How a node's score follows the level that's asked of it. It has the same shape as the node.
type Forecast {
  // The level of the node's own minimum, or 0 if that asks for nothing.
  own_level: Fraction,
  // The pieces that have been worked out, in order. It's empty only if the node has no score.
  // Without these, each minimum in a deep card would go through everything below it again.
  known: List<Piece>,
  children: List<Forecast>,
}

// Settles the levels of the minimums below `node`, but not its own. They all have to be in reach.
fn forecast_of(node: Node, entries: Entries) -> Forecast {
  var children = List<Forecast>()
  if node.kind is :category(group) {
    for child in group.children {
      var forecast = forecast_of(child, entries)
      if child.minimum is some(minimum) and not forecast.known.is_empty() {
        forecast.own_level = lowest_level(child, entries, edit forecast, minimum)
      }

      children.push(forecast)
    }
  }

  var known = List<Piece>()
  if new_piece(node, entries, edit children, whole(0)) is some(first) { known.push(first) }
  Forecast { own_level: whole(0), known, children }
}

// The lowest level at which `node` scores at least `target`, which has to be in reach. This bisects
// until it meets the piece that rises through the target, and then solves that piece exactly.
fn lowest_level(
  node: Node,
  entries: Entries,
  edit forecast: Forecast,
  target: Fraction,
) -> Fraction {
  var left = Span.all(), level = whole(0)
  loop {
    piece = piece_at(node, entries, edit forecast, level) else panic("the node has a score")
    is_enough = not piece.trend.at(level).is_below(target)
    if is_enough and level.sign() == 0 { return level }
    if piece.level_of(target) is some(lowest) { return lowest }
    if is_enough {
      left.end_by(piece.span.from)
    } else {
      left.start_by(piece.span.to else panic("the target is in reach"))
    }

    level = left.inner_level()
  }
}

// The piece around `level` of the node's score, leaving its own minimum aside.
fn piece_at(node: Node, entries: Entries, edit forecast: Forecast, level: Fraction) -> Piece? {
  if forecast.known.is_empty() { return none }
  after = forecast.known.partition_point(piece => not level.is_below(piece.span.from))
  if forecast.known.get(after - 1) is some(piece) and piece.span.covers(level) { return piece }

  piece = try new_piece(node, entries, edit forecast.children, level)
  forecast.known.insert(after, piece)
  piece
}

fn new_piece(
  node: Node,
  entries: Entries,
  edit forecasts: List<Forecast>,
  level: Fraction,
) -> Piece? {
  :category(group) = node.kind else {
    entry = entries.get(node.name) else panic("every item is given an entry")
    return item_piece(entry, level)
  }

  var children = List<Child>()
  for index, child in group.children {
    piece = child_piece(child, entries, edit forecasts[index], level)
    children.push(Child { weight: child.weight, piece })
  }

  uncapped = try pieces.mean_piece(children, group.drop_lowest, level)
  if group.cap is some(cap) { uncapped.held_to(cap, level) } else { uncapped }
}

fn item_piece(entry: Entry, level: Fraction) -> Piece? {
  most = try entry.score(:maximum)
  if entry.mark is not :pending { return Piece { trend: Trend.flat(most), span: Span.all() } }
  Piece {
    trend: Trend { level: whole(0), score: whole(0), slope: whole(1) },
    span: Span.all(),
  }.held_to(most, level)
}

// A child as its category sees it. Below the level of its minimum, it just meets that minimum.
fn child_piece(node: Node, entries: Entries, edit forecast: Forecast, level: Fraction) -> Piece? {
  if node.weight.sign() == 0 { return none }
  if node.minimum is some(minimum) and level.is_below(forecast.own_level) {
    return Piece {
      trend: Trend.flat(minimum),
      span: Span { from: whole(0), to: forecast.own_level },
    }
  }

  var piece = try piece_at(node, entries, edit forecast, level)
  piece.span.start_by(forecast.own_level)
  piece
}
