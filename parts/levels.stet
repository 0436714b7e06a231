// Finds the lowest level that gives a score, and so the level of each minimum.

part of scorecard

// How a node's score follows the level that's asked of it. It has the same shape as the node.
type Forecast {
  // The level of the node's own minimum, or 0 if that asks for nothing.
  own_level: Fraction,
  // The pieces that have been worked out, in order. It's empty only if the node has no score.
  // Without these, each minimum in a deep card would go through everything below it again.
  known: List<Piece>,
  children: List<Forecast>,
}

// Settles the levels of the minimums below `node`, but not its own. They all have to be in reach.
fn forecast_of(node: Node, entries: Entries) -> Forecast {
  claim is_ready(node, entries, result) and result.own_level.value() == integer(0)

  var children = List<Forecast>()
  if node.kind is :category(group) {
    for index, child in group.children {
      invariant children.size == index and every i, done in children {
        is_ready(group.children[i], entries, done)
          and done.levels().is_right_for(group.children[i], entries)
      }

      var forecast = forecast_of(child, entries)
      if child.minimum is some(minimum) and not forecast.known.is_empty() {
        forecast.own_level = lowest_level(child, entries, edit forecast, minimum)
      }

      children.push(forecast)
    }
  }

  var known = List<Piece>()
  if new_piece(node, entries, edit children, whole(0)) is some(first) { known.push(first) }
  Forecast { own_level: whole(0), known, children }
}

// The lowest level at which `node` scores at least `target`, which has to be in reach. This bisects
// until it meets the piece that rises through the target, and then solves that piece exactly.
fn lowest_level(
  node: Node,
  entries: Entries,
  edit forecast: Forecast,
  target: Fraction,
) -> Fraction {
  spec levels = (old forecast).levels()

  proved require is_ready(node, entries, forecast)

  claim is_ready(node, entries, forecast) and forecast.levels() == levels
  claim is_lowest_level(node, entries, levels.inner, target.value(), result.value())

  var left = Span.all(), level = whole(0)
  loop {
    // The search learns new pieces, but changes no level.
    invariant is_ready(node, entries, forecast) and forecast.levels() == levels

    piece = piece_at(node, entries, edit forecast, level) else panic("the node has a score")
    is_enough = not piece.trend.at(level).is_below(target)
    proof level_is_lowest(node, entries, levels.inner, piece, target.value())
    if is_enough and level.sign() == 0 { return level }
    if piece.level_of(target) is some(lowest) { return lowest }
    if is_enough {
      left.end_by(piece.span.from)
    } else {
      left.start_by(piece.span.to else panic("the target is in reach"))
    }

    level = left.inner_level()
  }
}

// The piece around `level` of the node's score, leaving its own minimum aside.
fn piece_at(node: Node, entries: Entries, edit forecast: Forecast, level: Fraction) -> Piece? {
  spec levels = (old forecast).levels()

  proved require is_ready(node, entries, forecast)

  claim is_ready(node, entries, forecast) and forecast.levels() == levels
  claim is_piece_at(node, entries, levels.inner, level.value(), result)

  if forecast.known.is_empty() { return none }
  after = forecast.known.partition_point(piece => not level.is_below(piece.span.from))
  if forecast.known.get(after - 1) is some(piece) and piece.span.covers(level) { return piece }

  piece = try new_piece(node, entries, edit forecast.children, level)
  forecast.known.insert(after, piece)
  piece
}

fn new_piece(
  node: Node,
  entries: Entries,
  edit forecasts: List<Forecast>,
  level: Fraction,
) -> Piece? {
  spec inner = levels_of(old forecasts)

  proved require are_ready(node, entries, forecasts)

  claim are_ready(node, entries, forecasts) and levels_of(forecasts) == inner
  claim is_piece_at(node, entries, inner, level.value(), result)

  :category(group) = node.kind else {
    entry = entries.get(node.name) else panic("every item is given an entry")
    piece = item_piece(entry, level)
    proof item_is_traced(node, entries, inner, level.value(), piece)
    return piece
  }

  var children = List<Child>()
  for index, child in group.children {
    invariant children.size == index and every i, done in children {
      is_child_at(group.children[i], entries, inner[i], level.value(), done)
    }

    children.push(child_at(child, entries, edit forecasts[index], level))
  }

  proof category_has_no_score(node, entries, inner, children)
  uncapped = try pieces.mean_piece(children, group.drop_lowest, level)
  spec before = uncapped
  piece = if group.cap is some(cap) { uncapped.held_to(cap, level) } else { uncapped }
  proof category_is_traced(node, entries, inner, children, level.value(), before, piece)
  piece
}

fn item_piece(entry: Entry, level: Fraction) -> Piece? {
  claim is_item_piece(entry, level.value(), result)

  most = try entry.score(:maximum)
  if entry.mark is not :pending { return Piece { trend: Trend.flat(most), span: Span.all() } }
  Piece { trend: Trend.level_itself(), span: Span.all() }.held_to(most, level)
}

// A child as its category sees it. Below the level of its minimum, it just meets that minimum.
fn child_at(node: Node, entries: Entries, edit forecast: Forecast, level: Fraction) -> Child {
  spec levels = (old forecast).levels()

  proved require is_ready(node, entries, forecast) and forecast.levels().is_right_for(node, entries)

  claim is_ready(node, entries, forecast) and forecast.levels() == levels
  claim is_child_at(node, entries, levels, level.value(), result)

  var child = Child { weight: node.weight, piece: none }
  spec var own: Piece? = none
  if node.weight.sign() > 0 {
    own_level = forecast.own_level
    if node.minimum is some(minimum) and own_level.sign() > 0 and level.is_below(own_level) {
      child.piece = Piece {
        trend: Trend.flat(minimum),
        span: Span { from: whole(0), to: own_level },
      }
    } else if piece_at(node, entries, edit forecast, level) is some(piece) {
      spec own = piece
      var span = copy piece.span
      span.start_by(own_level)
      child.piece = Piece { trend: piece.trend, span }
    }
  }

  proof child_is_traced(node, entries, levels, own, child)
  child
}
