// The substitutions that moderators accept. There are none for a width or a height.
import json { Json }
import ./keycap { Label, Name }

// A key that asks for the label or row shape `key` may take a cap that has `cap`. It goes one way
// only. A side that's left out stands for anything.
pub data Substitution is Json { key: Label? = none, cap: Label? = none }

pub type Substitutions = List<Substitution> where it.size <= 200

// Substitutions that a member accepts together, such as "Mac legends".
pub data Tolerance is Json { name: Name, labels: Substitutions = [], rows: Substitutions = [] }
