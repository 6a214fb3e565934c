// One eye's lights. Its two columns are all the picture that the viewer keeps.

import ./art { block_rows }
import ./cells { Cells }
import ./layout { Column, Layout }
import ./screen { Eye, X, height }

// The lights show one column while the next is built in the other, and then they swap.
pub type Scanner { pub readonly eye: Eye, columns: [Column; 2] }

pub fn Scanner.new(eye: Eye) -> Scanner { Scanner { eye, columns: [[0; height + block_rows]; 2] } }

// Builds column x over the one from two flashes before it.
pub inline fn Scanner.build<C: Cells>(edit self, layout: Layout<C>, x: X) {
  layout.paint(@eye, x, edit @columns[x % 2])
}

// The lights of column x, which has to be one of the last two that were built.
pub inline fn Scanner.lights(self, x: X) -> [u8] { @columns[x % 2][..height] }

// A scanner that kept anything else from a sweep, such as a third column, wouldn't meet this.
pub spec fn Scanner.differs_only_in_columns(self, before: Scanner) -> Bool {
  identical(self, Scanner { ..before, columns: [@columns[0], @columns[1]] })
}

// Its buffer for column x has that column of the layout.
pub spec fn Scanner.holds<C: Cells>(self, layout: Layout<C>, x: X) -> Bool {
  every y in 0..height { @columns[x % 2][y] == layout.shade_at(@eye, x, y) }
}
