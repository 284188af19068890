// Returns the positions of a list of this size, in order.
pub fn positions_below(size: Size) -> List<Size> { List.filled_by(size, at => Size(at)) }

expect positions_below(3) == [0, 1, 2]
