// The only two ways in which a call can panic. The `never panics` claims let these functions off.

// Adds to a count of ids, wakes or rounds. This would take centuries to overflow.
pub inline fn tally(edit count: Int, more: Size = 1) { count += more }

// Stores a number in 32 bits. It only runs out of them once billions of triggers or their wake-ups
// are waiting.
pub inline fn narrow(number: Size) -> u32 { u32(number) }
