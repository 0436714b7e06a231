part of scorecard

// Why a call was refused, and the name of the item or category that it was about.
pub data Problem { name: Text, reason: Reason }

pub table Reason           | wording: Str {
  out_of_not_positive      | "has to be out of more than 0 points"
  negative_bonus           | "has a negative bonus"
  negative_weight          | "has a negative weight"
  negative_minimum         | "has a negative minimum"
  negative_cap             | "has a negative cap"
  negative_drop_count      | "drops a negative number of children"
  unequal_weights          | "drops its lowest children, so they need equal weights"
  duplicate_name           | "is the name of more than one item or category"
  unknown_item             | "isn't an item of this scorecard"
  points_out_of_range      | "can't earn that number of points"
  not_pending              | "isn't pending"
  minimum_above_full_marks | "has a minimum above 100%"
  minimum_above_cap        | "has a minimum above its cap"
  unequal_out_of           | "counts by points and drops its lowest items, so they need equal sizes"
  category_among_points    | "counts by points, so it can't hold a category"
}

pub Problem is Shown {
  fn text(self) -> Text { "\"{@name}\" {@reason.wording}" }
}
