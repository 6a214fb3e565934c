// A set of small numbers for each column of each eye, kept as bits.

import ./screen { Eye, X, width }

// Each column has `words` words, and they're stored one column after another.
pub type ColumnSets { bits: List<u64>, pub readonly words: Size }
  claim @bits.size == 2 * width * @words

pub spec fn ColumnSets.has(self, eye: Eye, x: Int, n: Int) -> Bool {
  0 <= n < 64 * @words and has_bit(word_at(@bits, @words, Int(eye) * width + x, n / 64), n % 64)
}

spec fn word_at(bits: [u64], words: Int, column: Int, word: Int) -> u64 {
  bits.get(column * words + word) else 0
}

// Makes sets that have room for the numbers below `count`.
pub fn ColumnSets.empty(count: Size) -> ColumnSets {
  claim count <= 64 * result.words
  claim every eye: Eye {
    every x in 0..width {
      every n: Int { not result.has(eye, x, n) }
    }
  }

  words = count.ceil_div(64)
  ColumnSets { bits: List.filled(2 * width * words, u64(0)), words }
}

// One column's set. The number n is bit n % 64 of word n / 64.
pub inline fn ColumnSets.words_of(self, eye: Eye, x: X) -> [u64] {
  claim result.size == @words
  claim every word, bits in result {
    every bit in 0..64 { has_bit(bits, bit) == @has(eye, x, word * 64 + bit) }
  }

  start = set_start(eye, x, @words)
  @bits[start..start + @words]
}

// Adds n to one column's set, or removes it if it's there.
pub inline fn ColumnSets.flip(edit self, eye: Eye, x: X, n: Size) {
  proved require n < 64 * @words
  claim @words == old @words
  claim every any_eye: Eye {
    every any_x in 0..width {
      every any_n: Int {
        @has(any_eye, any_x, any_n)
          == ((old self).has(any_eye, any_x, any_n)
            != (any_eye == eye and any_x == x and any_n == n))
      }
    }
  }

  @bits[set_start(eye, x, @words) + n / 64] ^= u64(1) << (n % 64)
}

// Turns a number that's in the column where a span starts, and again where it ends, into one that's
// in all of the span's columns.
pub simd fn ColumnSets.fill_spans(edit self) {
  claim @words == old @words
  claim every eye: Eye {
    every x in 0..width {
      every n: Int {
        @has(eye, x, n) == ((old self).has(eye, x, n) != (x > 0 and @has(eye, x - 1, n)))
      }
    }
  }

  for eye in Eye.all {
    for x in 1..width {
      invariant every column in 0..2 * width {
        every word in 0..@words {
          word_at(@bits, @words, column, word)
            == if column % width > 0 and column < Int(eye) * width + x {
              word_at(old @bits, @words, column, word) ^ word_at(@bits, @words, column - 1, word)
            } else {
              word_at(old @bits, @words, column, word)
            }
        }
      }

      start = set_start(eye, x, @words)
      toggle(edit @bits[start..start + @words], @bits[start - @words..start])
    }
  }
}

fn set_start(eye: Eye, x: X, words: Size) -> Int { (Int(eye) * width + x) * words }

inline fn toggle(edit bits: [u64], by: [u64]) {
  require bits.size == by.size
  claim every at in 0..bits.size { bits[at] == (old bits)[at] ^ by[at] }

  for at in 0..bits.size { bits[at] ^= by[at] }
}
