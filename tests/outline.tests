import scorecard { Node, Problem, category, item }
import scorecard/fraction { Fraction, percent, ratio, whole }

test "an item's numbers are checked" {
  expect item("a", out_of: each(0, -1)) fails Problem { name: "a", reason: :out_of_not_positive }
  expect item("a", out_of: 1, bonus: whole(-1)) fails Problem { name: "a", reason: :negative_bonus }
  expect item("a", out_of: 1, weight: ratio(-1, 2)) fails Problem {
    name: "a",
    reason: :negative_weight,
  }

  expect item("a", out_of: 1, minimum: percent(-1)) fails Problem {
    name: "a",
    reason: :negative_minimum,
  }
}

test "a category's numbers are checked" {
  expect category("c", [], weight: whole(-1)) fails Problem { name: "c", reason: :negative_weight }
  expect category("c", [], drop_lowest: -1) fails Problem {
    name: "c",
    reason: :negative_drop_count,
  }

  expect category("c", [], cap: percent(-1)) fails Problem { name: "c", reason: :negative_cap }
  expect category("c", [], minimum: percent(-1)) fails Problem {
    name: "c",
    reason: :negative_minimum,
  }
}

test "an item's minimum can't be above 100%, whatever its weight or bonus" {
  expect item("Exam", out_of: 80, minimum: whole(40)) fails Problem {
    name: "Exam",
    reason: :minimum_above_full_marks,
  }

  expect item("License", out_of: 1, weight: whole(0), minimum: percent(100)) succeeds
  expect item(
    "License",
    out_of: 1,
    weight: whole(0),
    minimum: ratio(100_001, 100_000),
  ) fails Problem { name: "License", reason: :minimum_above_full_marks }

  expect item("Essay", out_of: 10, bonus: whole(2), minimum: percent(110)) fails Problem {
    name: "Essay",
    reason: :minimum_above_full_marks,
  }
}

test "a category's minimum can't be above 100%, whatever its weight or cap" {
  cap: Fraction? = each(none, percent(120), percent(80))
  expect category(
    "c",
    [],
    weight: whole(each(0, 1)),
    cap: cap,
    minimum: percent(110),
  ) fails Problem { name: "c", reason: :minimum_above_full_marks }
}

test "a category's minimum can't be above its cap, even if it's empty or weightless" {
  children: List<Node> = each([], [item("Audit", out_of: 10)])
  weight = whole(each(0, 1))
  minimum = each(percent(90), ratio(80_001, 100_000))
  expect category("Safety", children, weight, cap: percent(80), minimum: minimum) fails Problem {
    name: "Safety",
    reason: :minimum_above_cap,
  }

  expect category("Safety", children, weight, cap: percent(80), minimum: percent(80)) succeeds
  expect category("Safety", children, weight, cap: percent(0), minimum: percent(0)) succeeds
}

test "an item's other faults come before a minimum that's too high" {
  high = percent(110)
  expect item("a", out_of: 0, minimum: high) fails Problem {
    name: "a",
    reason: :out_of_not_positive,
  }

  expect item("a", out_of: 1, bonus: whole(-1), minimum: high) fails Problem {
    name: "a",
    reason: :negative_bonus,
  }

  expect item("a", out_of: 1, weight: whole(-1), minimum: high) fails Problem {
    name: "a",
    reason: :negative_weight,
  }
}

test "a category's other faults come before a minimum that's too high" {
  cap = percent(80)
  high = percent(each(90, 110))
  expect category("c", [], weight: whole(-1), cap: cap, minimum: high) fails Problem {
    name: "c",
    reason: :negative_weight,
  }

  expect category("c", [], drop_lowest: -1, cap: cap, minimum: high) fails Problem {
    name: "c",
    reason: :negative_drop_count,
  }

  uneven = [item("light", out_of: 10), item("heavy", out_of: 10, weight: whole(2))]
  expect category("c", uneven, drop_lowest: 1, cap: cap, minimum: high) fails Problem {
    name: "c",
    reason: :unequal_weights,
  }

  expect category("c", [], cap: percent(-10), minimum: percent(each(50, 110))) fails Problem {
    name: "c",
    reason: :negative_cap,
  }
}

test "only equally weighted children can be dropped" {
  light = item("light", out_of: 10)
  heavy = item("heavy", out_of: 10, weight: whole(2))
  expect category("c", [light, heavy]) succeeds
  expect category(
    "c",
    [heavy, item("same", out_of: 5, weight: ratio(4, 2))],
    drop_lowest: 1,
  ) succeeds
  expect category("c", [light, heavy], drop_lowest: 1) fails Problem {
    name: "c",
    reason: :unequal_weights,
  }
}

test "a problem says what it's about" {
  problem = Problem { name: "Labs", reason: :negative_cap }
  expect "{problem}" == `"Labs" has a negative cap`
  too_high = Problem { name: "Exam", reason: :minimum_above_full_marks }
  expect "{too_high}" == `"Exam" has a minimum above 100%`
  above_cap = Problem { name: "Safety", reason: :minimum_above_cap }
  expect "{above_cap}" == `"Safety" has a minimum above its cap`
}

test "a child with a weight of 0 isn't equal to those that may be dropped" {
  quizzes = List.filled_by(4, i => item("Quiz {i + 1}", 10, weight: whole(Int(i < 3))))
  refusal = Problem { name: "Quizzes", reason: :unequal_weights }
  expect category("Quizzes", quizzes, drop_lowest: 1) fails Problem {
    name: "Quizzes",
    reason: :unequal_weights,
  }

  expect "{refusal}" == `"Quizzes" drops its lowest children, so they need equal weights`
}
