// What a member asks the planner, and the limits on that.
import error
import json { Json }
import ./keycap { are_distinct }
import ./layout { Selection }

// Each mention of a kit doubles the time that the search takes.
const max_kits = 8

// The most kits and sets in a plan. A build takes as many sets, since a bought kit becomes one.
const max_sources = 16

const max_tolerances = 50

// Each mention of a kit is one copy that may be bought. The message is the one that clients know,
// but its lower limit is only for a question with no set, so `validate` tests that.
type Shortlist = List<Text> where it.size <= max_kits, "must have 1 to 8 kits"

pub type SetIds = List<Text>
  where it.size <= max_sources and are_distinct(it), "must have at most 16 different sets"

pub type ToleranceIds = List<Text> where it.size <= max_tolerances

pub data Question is Json {
  choices: Selection = Map(),
  kits: Shortlist = [],
  sets: SetIds = [],
  tolerances: ToleranceIds = [],
}

// The limits on kits and sets together. A `where` on Question couldn't name the field at fault.
pub fn Question.validate(self) {
  if @kits.is_empty() and @sets.is_empty() {
    fail error.with_field(error.bad_request("must have 1 to 8 kits"), "kits")
  }

  if @kits.size + @sets.size > max_sources {
    fail error.with_field(error.bad_request("must have at most 16 kits and sets together"), "sets")
  }
}
