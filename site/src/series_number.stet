// The number of a night or a vigil. The same number always gives the same skies, so a friend can be
// sent them to try.

pub const number_count = 1_000_000

pub type SeriesNumber = Int where 0 <= it < number_count
