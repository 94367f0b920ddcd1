// A keyboard's layout: where its keys are, and which cap each one needs.
import json { Json }
import ./keycap { Label, Length, Name, RowShape, Units }

pub const max_keys = 300

pub type Position = Units where 0 <= it <= 1_000

// x and y are the key's top left corner.
pub data Key is Json {
  x: Position,
  y: Position,
  width: Length,
  height: Length = 1,
  row: RowShape,
  label: Label,
}

pub type Keys = List<Key> where 1 <= it.size <= max_keys

pub data Layout is Json { name: Name, keys: Keys }
