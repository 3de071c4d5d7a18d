// All that the page claims for a table, in the words that the screen and the audit sheet both use.

pub fn promises(threshold: Int) -> List<Text> {
  [
    "No count below {threshold} is printed, apart from zero.",
    "No row or column with a published total has exactly one hidden cell.",
    "Every visible count is exact.",
  ]
}

pub const caveat = "Nothing stronger is promised. A reader who combines several rows and columns, or has another table, may still narrow a hidden count down or work it out."
