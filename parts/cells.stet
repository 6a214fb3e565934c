// The two ways that a layout can hold on to a sprite's pixels. Neither copies them.

import ./art { Art }

pub trait Cells {
  of(art: Art) -> Self
  bytes(self) -> [u8]
}

// For a frame that ends within one call. Sharing would do too, but cores that show the
// same art would then compete for its count of owners, which can nearly double a frame's time.
pub type Borrowed { cells: [u8] }

pub Borrowed is Cells {
  inline fn of(art: Art) -> Borrowed { Borrowed { cells: art.cells.value } }
  inline fn bytes(self) -> [u8] { @cells }
}

// For a frame that may outlast the caller's sprites.
pub type Shared { cells: Frozen<List<u8>> }

pub Shared is Cells {
  fn of(art: Art) -> Shared { Shared { cells: art.cells } }
  fn bytes(self) -> [u8] { @cells.value }
}
