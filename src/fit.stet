// Which caps may go on which keys.
import unicode
import ./kit { Cap }
import ./layout { Key }
import ./tolerance { Substitution, Tolerance }

pub spec fn fits(key: Key, cap: Cap, tolerances: [Tolerance]) -> Bool {
  cap.width == key.width
    and cap.height == key.height
    and (are_same(cap.row, key.row)
      or any each in tolerances { allows(each.rows, key.row, cap.row) })
    and (are_same(cap.label, key.label)
      or any each in tolerances { allows(each.labels, key.label, cap.label) })
}

pub spec fn allows(substitutions: [Substitution], wanted: Str, offered: Str) -> Bool {
  any each in substitutions {
    (each.key is not some(key) or are_same(key, wanted))
      and (each.cap is not some(cap) or are_same(cap, offered))
  }
}

// Whether Unicode says that two labels or row shapes are the same text. It can spell Ö as one
// character, or as an O and two dots.
pub spec fn are_same(a: Str, b: Str) -> Bool { unicode.nfc(a) == unicode.nfc(b) }

// The labels, or the row shapes, that one key takes.
type Accepted { is_anything: Bool = false, values: Set<Text> }

fn Accepted.has(self, offered: Str) -> Bool { @is_anything or @values.has(offered) }

fn Accepted.widen(edit self, wanted: Str, substitutions: [Substitution]) {
  claim every offered: Text {
    @has(offered) == ((old self).has(offered) or allows(substitutions, wanted, offered))
  }

  for each in substitutions {
    if each.key is not none and each.key != wanted { continue }
    if each.cap is some(offered) { @values.add(offered) } else { @is_anything = true }
  }
}

// Returns the positions of the caps that may go on the key. It reads the tolerances once, and not
// for each cap, since there can be thousands of both.
pub fn fitting_caps(key: Key, caps: [Cap], tolerances: [Tolerance]) -> List<Size> {
  claim every at in result { at < caps.size }
  claim every at, cap in caps { result.has(at) == fits(key, cap, tolerances) }

  var rows = Accepted { values: Set.of([key.row]) }
  var labels = Accepted { values: Set.of([key.label]) }
  for done, each in tolerances {
    invariant every row: Text {
      rows.has(row)
        == (row == key.row or any seen in tolerances[..done] { allows(seen.rows, key.row, row) })
    }

    invariant every label: Text {
      labels.has(label)
        == (label == key.label
          or any seen in tolerances[..done] { allows(seen.labels, key.label, label) })
    }

    rows.widen(key.row, each.rows)
    labels.widen(key.label, each.labels)
  }

  var found = List<Size>()
  for at, cap in caps {
    is_same_size = cap.width == key.width and cap.height == key.height
    if is_same_size and rows.has(cap.row) and labels.has(cap.label) { found.push(at) }
  }

  found
}
