// Which cap goes on a key, as a plan shows it and a build saves it.
import unicode
import ./keycap { Label, Length, RowShape }
import ./kit { Cap }
import ./layout { Key }

pub data Assignment { key: Key, cap: AssignedCap, substituted: List<Difference> }

// It has either a `kit` or a `set`, and `line` is its position in that one's `caps`.
pub data AssignedCap {
  kit: Text?,
  set: Text?,
  line: Int,
  width: Length,
  height: Length,
  row: RowShape,
  label: Label,
}

pub fn AssignedCap.describes(self, cap: Cap) -> Bool {
  @width == cap.width
    and @height == cap.height
    and is_same_text(@row, cap.row)
    and is_same_text(@label, cap.label)
}

// The bytes nearly always match, and are much quicker to compare.
fn is_same_text(a: Str, b: Str) -> Bool { a == b or unicode.nfc(a) == unicode.nfc(b) }

pub type Difference = row | label
