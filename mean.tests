import ./fraction { percent }

fn scored(score: Int, weight: Int = 1) -> Part {
  Part { weight: whole(weight), score: percent(score) }
}

test "scores count in proportion to their weights" {
  expect select([scored(100, weight: 3), scored(20)], 0).mean() == percent(80)
}

test "the lowest parts are dropped, and the later one of a tie" {
  selection = select([scored(50), scored(10), scored(90), scored(50)], 2)
  expect selection.is_kept == [true, false, true, false]
  expect selection.mean() == percent(70)
}

test "ties go by position in a long list too" {
  parts = List.filled_by(300, i => scored(i % 3))
  expect select(parts, 150).is_kept
    == List.filled_by(300, i => i % 3 == 2 or (i % 3 == 1 and i < 150))
}

test "a drop is used even if it doesn't raise the mean" {
  expect select([scored(70), scored(70), scored(70)], 1).is_kept == [true, true, false]
}

test "the last part is never dropped" {
  expect select([scored(30), scored(60)], each(1, 2, Int.max_value())).mean() == percent(60)
}

test "a part with no score or no weight doesn't use up a drop" {
  absent = Part { weight: whole(1), score: none }
  expect select([absent, scored(30), scored(60)], 1).mean() == percent(60)
  expect select([absent, scored(30, weight: 0)], 0).mean() is none
  expect select([], 1).mean() is none
}

fn optional(score: Int) -> Part { Part { ..scored(score), is_optional: true } }

test "an optional part is kept only if it raises the mean" {
  // The 60 is above the required part, but below the mean once the 100 is in.
  expect select([scored(40), optional(60), optional(100)], 0).is_kept == [true, false, true]
}

test "leaving out an optional part saves the drop for another" {
  expect select([scored(100), scored(50), optional(10)], 1).mean() == percent(100)
  expect select([scored(50), optional(80), optional(70)], 1).mean() == percent(80)
}

test "the optional parts that help are kept, wherever in a batch they end" {
  // The heavy part holds the mean between 50% and 51%, and the rest tie in pairs.
  helpful = each(0..=40)
  scores = List.filled_by(40, i => if i < helpful { 71 - i / 2 } else { 50 - i / 2 })
  selection = select([scored(50, weight: 1000)] + scores.map(optional), 0)
  expect selection.is_kept == List.filled_by(41, i => i <= helpful)
}
