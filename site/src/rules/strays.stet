// Spots labels that are probably mistakes. It only advises, since a wrong guess would change
// counts.
import text_search
import ./grouping { Grouping }
import ./labels { Label }

// Each label is compared with every other, which is too slow for more than this.
const max_compared = 1000

pub type Suspicion = misspelling_of(Text) | total
pub data Stray { label: Label, suspicion: Suspicion }

// A label that someone has already decided on isn't raised again.
pub fn find_strays(labels: [Label], grouping: Grouping) -> List<Stray> {
  whole = labels.sum(label => label.sum)
  keys = labels.map(label => bare(label.name))
  var strays = List<Stray>()
  for at, label in labels {
    if label.spellings.all(spelling => grouping.fates.has(spelling)) { continue }
    if labels.size <= max_compared and usual_spelling(labels, keys, at) is some(name) {
      strays.push(Stray { label, suspicion: :misspelling_of(name) })
    } else if labels.size > 2 and label.sum > 0 and label.sum * 2 == whole {
      strays.push(Stray { label, suspicion: :total })
    }
  }

  strays
}

// Of two that differ only in case or punctuation, the commoner is right, or else the earlier. A
// typo has to be much rarer than its original, since real names can be alike too.
fn usual_spelling(labels: [Label], keys: [Text], at: Int) -> Text? {
  uses = labels[at].uses
  for other, label in labels {
    if (label.uses, at) > (uses, other) and keys[other] == keys[at] { return label.name }
    if label.uses >= 2 * max(uses, 1) and is_typo(keys[at], keys[other]) { return label.name }
  }

  none
}

pub fn looks_like_slip(spelling: Str, name: Str) -> Bool {
  bare(spelling) == bare(name) or is_typo(bare(spelling), bare(name))
}

// A name without case, accents or punctuation. Beside a digit punctuation matters, as in 1-5
// and 15.
fn bare(name: Str) -> Text {
  var key = text_search.fold(name).replace("&", "and").replace(" ", "")
  if not digits_in(key).is_empty() { return key }
  for sign in ["-", ".", ",", "'", "’", "_"] { key = key.replace(sign, "") }
  key
}

fn digits_in(key: Str) -> List<u8> { key.bytes.filter(byte => byte.is_digit()) }

fn is_typo(key: Str, original: Str) -> Bool {
  allowed = if original.size >= 10 { 2 } else { 1 }
  original.size >= 5
    and (key.size - original.size).abs() <= allowed
    and digits_in(key) == digits_in(original)
    and edit_distance(key.bytes, original.bytes) <= allowed
}

// How many letters have to be added, dropped, changed or swapped with a neighbor.
fn edit_distance(a: [u8], b: [u8]) -> Int {
  var edits = List.filled_by(a.size + 1, i => List.filled_by(b.size + 1, j => i + j))
  for i in 0..a.size {
    for j in 0..b.size {
      var best = min(min(edits[i][j + 1], edits[i + 1][j]) + 1, edits[i][j] + Int(a[i] != b[j]))
      if i > 0 and j > 0 and a[i] == b[j - 1] and a[i - 1] == b[j] {
        best = min(best, edits[i - 1][j - 1] + 1)
      }

      edits[i + 1][j + 1] = best
    }
  }

  edits[a.size][b.size]
}
