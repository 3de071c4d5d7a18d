// Which names are a total's, and which may be given to a label, a band or a group.
import unicode

pub fn is_name_for_total(name: Str) -> Bool {
  lower = name.lower_ascii()

  // This runs for every count, so most names should be settled without splitting them.
  if not lower.contains("total") { return lower == "all" }
  words = unicode.split_where(lower, c => not unicode.is_letter(c) and not unicode.is_digit(c))
  words.any(word => word is "total" | "totals" | "subtotal" | "subtotals")
}

pub fn problem_with_name(name: Str) -> Text? {
  if name.is_empty() { return "Enter a name." }
  if is_name_for_total(name) { "Readers would take “{name}” for a total." } else { none }
}

// Readers can't tell apart two names that differ only in such things as the case of a letter.
pub fn is_taken(name: Str, others: [Text]) -> Bool {
  key = unicode.name_key(name)
  others.any(other => unicode.name_key(other) == key)
}
