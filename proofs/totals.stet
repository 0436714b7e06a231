// Why `add_up` can add by halves.

part of mean

spec fn are_counted_at(parts: [Part], positions: [Size]) -> Bool {
  every index in positions { index < parts.size and parts[index].is_counted() }
}

// The total weight of the parts at these positions.
spec fn weight_at(parts: [Part], positions: [Size]) -> Rational {
  require are_counted_at(parts, positions)

  last = positions.last() else return integer(0)
  weight_at(parts, positions[..positions.size - 1]).plus(parts[last].weight.value())
}

// The total of their scores times their weights.
spec fn score_at(parts: [Part], positions: [Size]) -> Rational {
  require are_counted_at(parts, positions)

  last = positions.last() else return integer(0)
  score_at(parts, positions[..positions.size - 1])
    .plus(parts[last].weight.value().times(value_of(parts[last].score)))
}

proof fn halves_add_up(parts: [Part], positions: [Size], middle: Int) {
  spec left = positions[..middle]
  spec right = positions[middle..]

  require are_counted_at(parts, positions), 0 <= middle <= positions.size
  decreases positions.size

  claim weight_at(parts, positions) == weight_at(parts, left).plus(weight_at(parts, right))
  claim score_at(parts, positions) == score_at(parts, left).plus(score_at(parts, right))

  end = positions.size - 1
  if middle > end {
    rational.identities(weight_at(parts, left))
    rational.identities(score_at(parts, left))
  } else {
    last = parts[positions[end]]
    earlier = positions[middle..end]
    halves_add_up(parts, positions[..end], middle)
    rational.plus_associates(weight_at(parts, left), weight_at(parts, earlier), last.weight.value())
    rational.plus_associates(
      score_at(parts, left),
      score_at(parts, earlier),
      last.weight.value().times(value_of(last.score)),
    )
  }
}
