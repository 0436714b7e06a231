import scorecard { Problem, category, item }
import scorecard/fraction { percent, ratio, whole }

test "an item's numbers are checked" {
  expect item("a", out_of: each(0, -1)) fails Problem { name: "a", reason: :out_of_not_positive }
  expect item("a", out_of: 1, bonus: whole(-1)) fails Problem { name: "a", reason: :negative_bonus }
  expect item("a", out_of: 1, weight: ratio(-1, 2)) fails Problem {
    name: "a",
    reason: :negative_weight,
  }

  expect item("a", out_of: 1, minimum: percent(-1)) fails Problem {
    name: "a",
    reason: :negative_minimum,
  }
}

test "a category's numbers are checked" {
  expect category("c", [], weight: whole(-1)) fails Problem { name: "c", reason: :negative_weight }
  expect category("c", [], drop_lowest: -1) fails Problem {
    name: "c",
    reason: :negative_drop_count,
  }

  expect category("c", [], cap: percent(-1)) fails Problem { name: "c", reason: :negative_cap }
  expect category("c", [], minimum: percent(-1)) fails Problem {
    name: "c",
    reason: :negative_minimum,
  }
}

test "only equally weighted children can be dropped" {
  light = item("light", out_of: 10)
  heavy = item("heavy", out_of: 10, weight: whole(2))
  expect category("c", [light, heavy]) succeeds
  expect category(
    "c",
    [heavy, item("same", out_of: 5, weight: ratio(4, 2))],
    drop_lowest: 1,
  ) succeeds
  expect category("c", [light, heavy], drop_lowest: 1) fails Problem {
    name: "c",
    reason: :unequal_weights,
  }
}

test "a problem says what it's about" {
  problem = Problem { name: "Labs", reason: :negative_cap }
  expect "{problem}" == `"Labs" has a negative cap`
}
