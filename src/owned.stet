// The caps that a member owns.
import ./kit { Cap }

// A line of a set, and how many of its caps no build holds.
pub data OwnedLine { cap: Cap, free: Size }
