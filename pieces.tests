import ./fraction { percent, ratio }
import ./tests/helpers { hair }

fn rising() -> Piece { Piece { trend: Trend.level_itself(), span: Span.all() } }

fn fixed(score: Int) -> Piece {
  Piece { trend: Trend.flat(percent(score)), span: Span.all() }
}

fn evenly(pieces: [Piece]) -> List<Child> { pieces.map(piece => Child { weight: whole(1), piece }) }

test "a cap ends one piece and starts another" {
  below = rising().held_to(percent(80), percent(10))
  expect below == Piece { ..rising(), span: Span { from: whole(0), to: percent(80) } }

  above = rising().held_to(percent(80), percent(each(80, 300)))
  expect above == Piece { ..fixed(80), span: Span { from: percent(80), to: none } }
}

test "a mean weighs the trends, and lasts as long as they all do" {
  children = [
    Child { weight: whole(3), piece: rising().held_to(percent(80), percent(50)) },
    Child { weight: whole(1), piece: fixed(40) },
    Child { weight: whole(9), piece: none },
  ]

  expect mean_piece(children, 0, percent(50)) == Piece {
    trend: Trend { level: percent(50), score: ratio(475, 1000), slope: percent(75) },
    span: Span { from: whole(0), to: percent(80) },
  }

  expect mean_piece(children[2..], 0, percent(50)) is none
}

test "a piece ends where another child would be dropped" {
  children = evenly([fixed(60), fixed(90), rising()])
  expect mean_piece(children, 1, percent(50)) == Piece {
    trend: Trend { ..fixed(75).trend, level: percent(50) },
    span: Span { from: whole(0), to: percent(60) },
  }

  expect mean_piece(children, 1, percent(70))?.trend
    == Trend { level: percent(70), score: percent(80), slope: percent(50) }
  expect mean_piece(children, 1, percent(70))?.span.from == percent(60)
}

type UpToFour = Int where 0 <= it <= 4
type TwelfthsUpToTwo = Int where 0 <= it <= 24

test "a piece gives the capped mean at every level that it covers" (
  drawn: List<(UpToFour, UpToFour)>,
  drop_lowest: UpToFour,
  cap: TwelfthsUpToTwo,
  around: TwelfthsUpToTwo,
) {
  trends = drawn.first_items(6).map(((base, slope)) => {
    Trend { level: whole(0), score: ratio(base, 4), slope: ratio(slope, 4) }
  })

  children = evenly(trends.map(trend => Piece { trend, span: Span.all() }))
  uncapped = mean_piece(children, drop_lowest, ratio(around, 12)) else return
  limit = ratio(cap, 12)
  piece = uncapped.held_to(limit, ratio(around, 12))
  expect piece.span.covers(ratio(around, 12))

  for twelfths in 0..=24 {
    level = ratio(twelfths, 12)
    if not piece.span.covers(level) { continue }
    parts = trends.map(trend => Part { weight: whole(1), score: trend.at(level) })
    score = mean.select(parts, drop_lowest).mean() else panic("some part counts")
    expect piece.trend.at(level) == if limit.is_below(score) { limit } else { score }
  }
}

test "an inner level is strictly inside its span" (start: u16, width: u16, scale: u16) {
  from = ratio(start, Int(scale) + 1)
  to = from.add(ratio(Int(width) + 1, Int(scale) + 1))
  level = Span { from, to }.inner_level()
  expect from.is_below(level) and level.is_below(to)
  expect from.is_below(Span { from, to: none }.inner_level())
}

test "an inner level is short, however long the span's ends are" {
  expect Span { from: hair(), to: whole(1).sub(hair()) }.inner_level() == ratio(1, 2)
}
