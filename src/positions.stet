// Rooms, parties and attendants are known by their positions in the Hotel.

// Returns the positions in a list of this size, in order.
pub fn up_to(count: Size) -> List<Size> { List.filled_by(count, index => index) }
