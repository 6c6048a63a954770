import ./bridge { Bend }

// Runs a test at each of the thirteen bends that a night or a vigil can deal.
pub fn each_bend() -> Bend { 20 + 5 * each(0..13) }
