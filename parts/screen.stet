// The shape of what the viewer shows.

// The flashes in one sweep of a mirror.
pub const width = 384

// The lights in one column.
pub const height = 224

pub type X = Int where 0 <= it < width
pub type Y = Int where 0 <= it < height

// How bright a light is, from off to full.
pub type Shade = u8 where it <= 15

pub type Eye = left | right
