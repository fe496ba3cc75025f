// Why the search overlooks no chain, though it never visits a star twice.
part of star_hop

spec fn cube_at(stop: Visible, field_of_view: FieldOfView) -> Cube {
  (x, y, z) = in_fields(stop.direction, field_of_view)
  (layer_at(x), layer_at(y), layer_at(z))
}

spec fn layer_at(scaled: F64) -> Int { scaled.floor().to_int(-10_000, 10_000) else 0 }

spec fn Unvisited.has(self, star: Int, visible: [Visible]) -> Bool {
  0 <= star < visible.size
    and @cubes.get(cube_at(visible[star], @field_of_view)) is some(stars)
    and any listed in stars { listed == star }
}

spec fn Unvisited.has_only_stars(self, visible: [Visible]) -> Bool {
  every _, stars in @cubes {
    every star in stars { star < visible.size and is_star(visible[star]) }
  }
}

// It has no new stars. Those that it has lost are in `taken`, which are all one hop from `here`.
spec fn Unvisited.has_moved(
  self,
  before: Unvisited,
  taken: [Size],
  here: Visible,
  visible: [Visible],
) -> Bool {
  @field_of_view == before.field_of_view
    and @has_only_stars(visible)
    and (every star in taken {
      star < visible.size and can_hop(visible[star], here, @field_of_view)
    })
    and every star in 0..visible.size {
      if @has(star, visible) {
        before.has(star, visible)
      } else {
        not before.has(star, visible) or any moved in taken { moved == star }
      }
    }
}

// A chain can't start at it, and each star that's one hop from it has been visited.
spec fn Unvisited.is_dead_end(self, stop: Visible, visible: [Visible], eyes: Eyes) -> Bool {
  not is_naked_eye_star(stop, eyes) and every star in 0..visible.size {
    if is_short_hop(visible[star], stop, eyes.field_of_view) { not @has(star, visible) }
  }
}

// Between searches, each star that has been visited is a dead end.
spec fn Unvisited.is_ready(self, visible: [Visible], eyes: Eyes) -> Bool {
  @field_of_view == eyes.field_of_view
    and @has_only_stars(visible)
    and every star in 0..visible.size {
      if is_star(visible[star]) and not @has(star, visible) {
        @is_dead_end(visible[star], visible, eyes)
      }
    }
}

proof fn dead_end_is_out_of_reach(
  unvisited: Unvisited,
  target: Visible,
  visible: [Visible],
  eyes: Eyes,
) {
  require unvisited.is_ready(visible, eyes) and unvisited.is_dead_end(target, visible, eyes)
  claim is_out_of_reach(target, visible, eyes)

  prove every chain: List<Visible> {
    if can_be_found(chain, eyes) and are_among(chain, visible) {
      not identical(chain[chain.size - 1], target)
    }
  } by {
    no_chain_to_dead_end(unvisited, visible, eyes, chain, chain.size - 1)
  }
}

// A chain's first star isn't a dead end, so it's unvisited, so the next stop isn't one, and so on.
proof fn no_chain_to_dead_end(
  unvisited: Unvisited,
  visible: [Visible],
  eyes: Eyes,
  chain: [Visible],
  at: Int,
) {
  require unvisited.is_ready(visible, eyes)
  require can_be_found(chain, eyes) and are_among(chain, visible) and 0 <= at < chain.size
  claim not unvisited.is_dead_end(chain[at], visible, eyes)
  decreases at

  if at > 0 {
    no_chain_to_dead_end(unvisited, visible, eyes, chain, at - 1)
  }
}

// Which of the 27 cubes around `here` the star is in.
spec fn offset_from(here: Visible, star: Visible, field_of_view: FieldOfView) -> Int {
  (a, b) = (cube_at(here, field_of_view), cube_at(star, field_of_view))
  (b.0 - a.0 + 1) + 3 * (b.1 - a.1 + 1) + 9 * (b.2 - a.2 + 1)
}

spec fn are_neighbors(a: Cube, b: Cube) -> Bool {
  -1 <= b.0 - a.0 <= 1 and -1 <= b.1 - a.1 <= 1 and -1 <= b.2 - a.2 <= 1
}

proof fn short_hops_are_neighbors(here: Visible, visible: [Visible], field_of_view: FieldOfView) {
  claim every star in visible {
    if is_short_hop(star, here, field_of_view) {
      are_neighbors(cube_at(here, field_of_view), cube_at(star, field_of_view))
    }
  } by {
    (a, b) = (in_fields(star.direction, field_of_view), in_fields(here.direction, field_of_view))
    layers_adjoin(a.0, b.0)  // along x
    layers_adjoin(a.1, b.1)  // along y
    layers_adjoin(a.2, b.2)  // along z
  }
}

proof fn layers_adjoin(a: F64, b: F64) {
  require are_close(a, b)
  claim -1 <= layer_at(a) - layer_at(b) <= 1
}
