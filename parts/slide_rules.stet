// What the owner asks of a marked sprite. These go by how much of it would be seen in each place,
// and not by how `corner_seen` works out a slide.

part of rules

// If there's any place where both eyes would see all of a marked sprite, each has all its pixels.
pub proof fn whole_if_there_is_room(sprite: Sprite, shifts: [Int], room_x: Int, room_y: Int) {
  require sprite.art.is_kept_in_view, 0 <= sprite.depth < shifts.size
  require fits_across(sprite.art, room_x, shifts[sprite.depth]), fits_down(sprite.art, room_y)

  spec corner = corner_seen(sprite, shifts[sprite.depth])

  claim every eye: Eye {
    every across in 0..sprite.art.width {
      every down in 0..sprite.art.height {
        x = edge_seen(corner.0, shifts[sprite.depth], eye) + across
        y = corner.1 + down
        0 <= x < width
          and 0 <= y < height
          and pixel_seen(sprite, shifts, eye, x, y) == sprite.art.pixel(across, down)
      }
    }
  }
}

// In each direction that has room, it ends up whole, and nowhere that's whole is nearer.
pub proof fn slides_just_far_enough(sprite: Sprite, shift: Int, other: Int) {
  require sprite.art.is_kept_in_view

  spec corner = corner_seen(sprite, shift)

  claim if fits_across(sprite.art, other, shift) {
    fits_across(sprite.art, corner.0, shift)
      and distance(corner.0, sprite.x) <= distance(other, sprite.x)
  }

  claim if fits_down(sprite.art, other) {
    fits_down(sprite.art, corner.1) and distance(corner.1, sprite.y) <= distance(other, sprite.y)
  }
}

// No position shows more of its columns, counting both eyes, and none that shows as many is nearer.
pub proof fn shows_all_that_it_can(sprite: Sprite, shift: Int, other: Int) {
  require sprite.art.is_kept_in_view, can_be_shared(sprite.art, shift)

  spec x = corner_seen(sprite, shift).0

  claim columns_seen(sprite.art, x, shift) >= columns_seen(sprite.art, other, shift)
  claim if columns_seen(sprite.art, other, shift) == columns_seen(sprite.art, x, shift) {
    distance(x, sprite.x) <= distance(other, sprite.x)
  }
}

// It's never left out of sight at the sides: each eye has at least one of its columns.
pub proof fn both_eyes_have_some_of_it(sprite: Sprite, shift: Int) {
  require sprite.art.is_kept_in_view, can_be_shared(sprite.art, shift)

  spec x = corner_seen(sprite, shift).0

  claim every eye: Eye {
    columns_inside(edge_seen(x, shift, eye), sprite.art.width) >= 1
  }
}

// A sprite only moves in a direction if it's marked, it's cut off that way, and moving cures that
// or, sideways and within the owner's limits, shows more of it. So one that's already whole in both
// eyes doesn't move.
pub proof fn moves_only_to_be_seen(sprite: Sprite, shift: Int) {
  spec corner = corner_seen(sprite, shift)

  claim if corner.0 != sprite.x {
    sprite.art.is_kept_in_view
      and not fits_across(sprite.art, sprite.x, shift)
      and (fits_across(sprite.art, corner.0, shift)
        or (can_be_shared(sprite.art, shift)
          and columns_seen(sprite.art, corner.0, shift)
            > columns_seen(sprite.art, sprite.x, shift)))
  }

  claim if corner.1 != sprite.y {
    sprite.art.is_kept_in_view
      and not fits_down(sprite.art, sprite.y)
      and fits_down(sprite.art, corner.1)
  }
}

// A scene looks just like one with no marks, whose sprites were put where these slide to.
pub proof fn marks_only_move_their_sprites(
  sprites: [Sprite],
  by_hand: [Sprite],
  shifts: [Int],
  eye: Eye,
  x: Int,
  y: Int,
) {
  require by_hand.size == sprites.size
  require every at, sprite in sprites { is_placed_by_hand(by_hand[at], sprite, shifts) }

  claim shade_seen(sprites, shifts, eye, x, y) == shade_seen(by_hand, shifts, eye, x, y)

  prove every at, sprite in sprites {
    pixel_seen(by_hand[at], shifts, eye, x, y) == pixel_seen(sprite, shifts, eye, x, y)
  }
}

spec fn is_placed_by_hand(moved: Sprite, sprite: Sprite, shifts: [Int]) -> Bool {
  corner = corner_seen(sprite, shifts.get(sprite.depth) else 0)
  not moved.art.is_kept_in_view
    and moved.x == corner.0
    and moved.y == corner.1
    and moved.depth == sprite.depth
    and every x: Int {
      every y: Int { moved.art.pixel(x, y) == sprite.art.pixel(x, y) }
    }
}

// Art at this x has all its columns in the picture, for both eyes.
spec fn fits_across(art: Art, x: Int, shift: Int) -> Bool {
  every eye: Eye { 0 <= edge_seen(x, shift, eye) <= width - art.width }
}

spec fn fits_down(art: Art, y: Int) -> Bool { 0 <= y <= height - art.height }

// The owner's limits: the art is no wider than the picture, and the eyes can share a column of it.
spec fn can_be_shared(art: Art, shift: Int) -> Bool { 1 <= art.width <= 384 and -384 < shift < 384 }

// How many columns of art at this x are in the picture, counting both eyes together.
spec fn columns_seen(art: Art, x: Int, shift: Int) -> Int {
  columns_inside(edge_seen(x, shift, :left), art.width)
    + columns_inside(edge_seen(x, shift, :right), art.width)
}

// How many of the `count` columns that begin at `edge` are in the picture.
spec fn columns_inside(edge: Int, count: Int) -> Int {
  claim result == max(min(edge + count, width) - max(edge, 0), 0)

  if count <= 0 { return 0 }
  columns_inside(edge, count - 1) + Int(0 <= edge + count - 1 < width)
}

spec fn distance(a: Int, b: Int) -> Int { max(a - b, b - a) }
