// The numbers that a script or a box file may hold.

// A number that an author writes has to fit in the 32-bit integers that game engines use.
pub const max_number = 2_147_483_647

pub type Pixels = Int where 0 <= it <= max_number
pub type Frames = Int where 0 <= it <= max_number
pub type Count = Int where 1 <= it <= max_number
