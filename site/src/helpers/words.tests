// The page's words that tests in more than one file look for.

pub const tracing = "Trace the bridge from bank to bank."
pub const gone = "The moon has gone."
pub const across = "Your thread reaches both banks."
pub const holds = "The bridge holds, and the stars meet."
pub const was_here = "The bridge was here."
pub const go_on = "Go on with your vigil"
pub const not_kept = "You’ve seen these skies before, so this reading isn’t kept."
