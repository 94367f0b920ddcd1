// Which cap goes on a key, as a plan shows it and a build saves it.
import ./keycap { Label, Length, RowShape }
import ./layout { Key }

pub data Assignment { key: Key, cap: AssignedCap, substituted: List<Difference> }

// It has either a `kit` or a `set`, and `line` is its position in that one's `caps`.
pub data AssignedCap {
  kit: Text?,
  set: Text?,
  line: Int,
  width: Length,
  height: Length,
  row: RowShape,
  label: Label,
}

pub type Difference = row | label
