// The limits on the work of settling. They're on a draft's steps and not on time, so that the
// request that sends a refusal's names back finds the same ones. Changing one changes some answers.

// Once the draft has taken this many, no stranded booking gets another turn in the rounds.
pub const rounds = 60_000_000

// The rounds start no search once the draft has taken this many, which leaves the rest for turns.
pub const searches_in_rounds = 20_000_000

// Each of those searches may take this many.
pub const one_search_in_rounds = 20_000

// The rescue's searches may then take this many more, in all and for one booking. README.md gives
// these two as the search's limit.
pub const rescue = 40_000_000
pub const rescue_of_one_booking = 2_000_000
