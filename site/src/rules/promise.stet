// All that the page claims for a table, in the words that the screen and the audit sheet both use.

pub fn promises(threshold: Int, has_subtotals: Bool) -> List<Text> {
  if has_subtotals {
    return [
      "No count below {threshold} is printed, even as a subtotal, apart from zero.",
      "No sum has exactly one hidden cell. In any row or column, a sum is a group's cells with their subtotal, or the subtotals and ungrouped cells with a published total.",
      "Every visible count is exact.",
    ]
  }

  [
    "No count below {threshold} is printed, apart from zero.",
    "No row or column with a published total has exactly one hidden cell.",
    "Every visible count is exact.",
  ]
}

pub const caveat = "Nothing stronger is promised. A reader who combines several rows and columns, or has another table, may still narrow a hidden count down or work it out."
