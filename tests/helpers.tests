// The largest float that's less than 1.
pub const almost_one = 0.9999999999999999

pub fn numbers_below(size: Size) -> List<Int> { List.filled_by(size, number => number) }
