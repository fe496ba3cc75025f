// Finds a chain of stars that leads from one that the naked eye can see to a target.
part proofs/dead_ends

import ./catalog { Object }
import ./dimming { Dimmed }
import ./geometry { degrees_between }
import ./observer { FieldOfView }
import ./sky { Degrees, Direction, Position }

// An object that the member can see now. `direction` is the object's, kept to save working it out.
pub data Visible {
  id: Text,
  object: Object,
  direction: Direction,
  position: Position,
  dimmed_magnitude: Dimmed,
}

pub data Eyes { field_of_view: FieldOfView, naked_eye_magnitude: F64 }

pub fn hop_length(from: Visible, to: Visible) -> Degrees {
  sky.separation(from.direction, to.direction)
}

fn is_one_hop(from: Visible, to: Visible, field_of_view: FieldOfView) -> Bool {
  claim result == fits(from, to, field_of_view)

  hop_length(from, to) <= field_of_view
}

// The angle between the two is no more than the field is wide, give or take a trillionth of a
// degree. Both are in hundredths of a degree.
pub spec fn fits(from: Visible, to: Visible, field_of_view: FieldOfView) -> Bool {
  (a, b) = (from.direction, to.direction)
  (degrees_between((a.x, a.y, a.z), (b.x, b.y, b.z)) * 100.0 - 1e-10).ceil()
    <= F64(field_of_view.units)
}

// The 1 comes off the exact side, since a float's error in the sum could shut out an equal star.
fn Eyes.can_start_at(self, stop: Visible) -> Bool {
  claim result == is_naked_eye_star(stop, self)

  stop.object.kind.is_star
    and stop.object.magnitude <= @naked_eye_magnitude
    and F64(stop.dimmed_magnitude - 1) <= @naked_eye_magnitude
}

spec fn can_hop(from: Visible, to: Visible, field_of_view: FieldOfView) -> Bool {
  is_star(from) and fits(from, to, field_of_view)
}

spec fn is_star(stop: Visible) -> Bool { stop.object.kind is :star | :double_star }

// A claim is about every Visible, even one so bright that taking 1 off would overflow.
spec fn is_naked_eye_star(stop: Visible, eyes: Eyes) -> Bool {
  opaque
  is_star(stop)
    and stop.object.magnitude <= eyes.naked_eye_magnitude
    and stop.dimmed_magnitude.checked_sub(1) is some(one_less)
    and F64(one_less) <= eyes.naked_eye_magnitude
}

// A chain begins at a naked-eye star, and each hop is from a star and fits the field of view.
pub spec fn can_follow(chain: [Visible], eyes: Eyes) -> Bool {
  chain.size >= 1
    and is_naked_eye_star(chain[0], eyes)
    and every i in 1..chain.size { can_hop(chain[i - 1], chain[i], eyes.field_of_view) }
}

// This is true of any chain that she can follow, since a straight line is shorter than an arc. The
// prover has no trigonometry, so that much is only tested.
pub spec fn can_be_found(chain: [Visible], eyes: Eyes) -> Bool {
  can_follow(chain, eyes)
    and every i in 1..chain.size { is_short_hop(chain[i - 1], chain[i], eyes.field_of_view) }
}

spec fn is_short_hop(from: Visible, to: Visible, field_of_view: FieldOfView) -> Bool {
  can_hop(from, to, field_of_view) and is_short(from, to, field_of_view)
}

// Along each axis, its ends are less than one field apart. Only claims and tests call this.
fn is_short(from: Visible, to: Visible, field_of_view: FieldOfView) -> Bool {
  (a, b) = (in_fields(from.direction, field_of_view), in_fields(to.direction, field_of_view))
  are_close(a.0, b.0) and are_close(a.1, b.1) and are_close(a.2, b.2)
}

// A sphere's radius is at most 5,730 fields. The margin is for rounding.
fn are_close(a: F64, b: F64) -> Bool {
  a.abs() <= 6_000.0 and b.abs() <= 6_000.0 and (a - b).abs() <= 0.9999999995
}

fn in_fields(direction: Direction, field_of_view: FieldOfView) -> (F64, F64, F64) {
  width = F64(field_of_view).to_radians()
  (direction.x / width, direction.y / width, direction.z / width)
}

// Finds the first of `targets`, which are positions in `visible`, that a chain leads to. Returns
// its position in `targets`, and a chain to it that has the fewest hops.
pub fn first_reachable(visible: [Visible], targets: [Size], eyes: Eyes) -> (Size, List<Visible>)? {
  claim if result is some((chosen, chain)) {
    chosen < targets.size
      and targets[chosen] < visible.size
      and can_follow(chain, eyes)
      and identical(chain[chain.size - 1], visible[targets[chosen]])
      and are_among(chain, visible)
  }

  // No chain leads to any of the targets that it passed over.
  claim every i in 0..(if result is some((chosen, _)) { chosen } else { targets.size }) {
    targets[i] < visible.size and is_out_of_reach(visible[targets[i]], visible, eyes)
  }

  // A search that fails has only visited stars that lead nowhere, so the next one can skip them.
  var unvisited = Unvisited(visible, eyes.field_of_view)
  for chosen, target in targets {
    invariant unvisited.is_ready(visible, eyes)  // Every star visited so far is a dead end.

    if search_from(target, visible, eyes, edit unvisited) is some(chain) { return (chosen, chain) }
    proof dead_end_is_out_of_reach(unvisited, visible[target], visible, eyes)
  }

  none
}

pub spec fn is_out_of_reach(target: Visible, visible: [Visible], eyes: Eyes) -> Bool {
  every chain: List<Visible> {
    if can_be_found(chain, eyes) and are_among(chain, visible) {
      not identical(chain[chain.size - 1], target)
    }
  }
}

pub spec fn are_among(chain: [Visible], visible: [Visible]) -> Bool {
  every stop in chain {
    any seen in visible { identical(stop, seen) }
  }
}

// `stop` is a position in `visible`, and `next` is the link that's one hop nearer to the target.
// The first link is the target itself.
data Link { stop: Size, next: Size }

spec fn are_linked(links: [Link], visible: [Visible], field_of_view: FieldOfView) -> Bool {
  (every link in links { link.stop < visible.size }) and every i in 1..links.size {
    links[i].next < i
      and can_hop(visible[links[i].stop], visible[links[links[i].next].stop], field_of_view)
  }
}

// Searches outward from the target, breadth first, until it meets a naked-eye star.
fn search_from(
  target: Size,
  visible: [Visible],
  eyes: Eyes,
  edit unvisited: Unvisited,
) -> List<Visible>? {
  require target < visible.size
  proved require unvisited.is_ready(visible, eyes)
  claim if result is none {
    unvisited.is_ready(visible, eyes) and unvisited.is_dead_end(visible[target], visible, eyes)
  }

  claim if result is some(chain) {
    can_follow(chain, eyes)
      and identical(chain[chain.size - 1], visible[target])
      and are_among(chain, visible)
  }

  var links: List<Link> = [Link { stop: target, next: 0 }], at: Size = 0
  while at < links.size {
    // Each link leads to the target, and each that's done is a dead end.
    invariant are_linked(links, visible, eyes.field_of_view)
    invariant every i in 0..at { unvisited.is_dead_end(visible[links[i].stop], visible, eyes) }
    invariant unvisited.has_only_stars(visible) and unvisited.field_of_view == eyes.field_of_view
    invariant every star in 0..visible.size {
      if is_star(visible[star]) and not unvisited.has(star, visible) {
        unvisited.is_dead_end(visible[star], visible, eyes)
          or any link in links { link.stop == star }
      }
    }

    here = visible[links[at].stop]
    if eyes.can_start_at(here) { return chain_from(at, links, visible, eyes.field_of_view) }
    for star in unvisited.take_near(here, visible) { links.push(Link { stop: star, next: at }) }

    at += 1
  }

  none
}

fn chain_from(
  start: Size,
  links: [Link],
  visible: [Visible],
  field_of_view: FieldOfView,
) -> List<Visible> {
  proved require start < links.size and are_linked(links, visible, field_of_view)
  claim result.size >= 1 and are_among(result, visible)
  claim identical(result[0], visible[links[start].stop])
  claim identical(result[result.size - 1], visible[links[0].stop])
  claim every i in 1..result.size { can_hop(result[i - 1], result[i], field_of_view) }

  var chain: List<Visible> = [visible[links[start].stop]], at = start
  while at > 0 {
    invariant identical(chain[chain.size - 1], visible[links[at].stop])

    at = links[at].next
    chain.push(visible[links[at].stop])
  }

  chain
}

// The stars that no search has reached yet. Their directions are sorted into cubes as wide as the
// field of view, so all that are within one hop of a point are in the 27 cubes around it.
type Unvisited { field_of_view: FieldOfView, cubes: Map<Cube, List<Size>> = Map() }
type Cube = (Int, Int, Int)

fn Unvisited.new(visible: [Visible], field_of_view: FieldOfView) -> Unvisited {
  claim result.field_of_view == field_of_view and result.has_only_stars(visible)
  claim every star in 0..visible.size {
    if is_star(visible[star]) { result.has(star, visible) }
  }

  var unvisited = Unvisited { field_of_view }
  for at, seen in visible {
    invariant every star in 0..at {
      if is_star(visible[star]) { unvisited.has(star, visible) }
    }

    if not seen.object.kind.is_star { continue }
    unvisited.cubes.get_or_insert(cube_of(seen, field_of_view), []).push(at)
  }

  unvisited
}

fn cube_of(stop: Visible, field_of_view: FieldOfView) -> Cube {
  claim result == cube_at(stop, field_of_view)

  width = F64(field_of_view).to_radians()
  Direction { x, y, z } = stop.direction
  (layer(x / width), layer(y / width), layer(z / width))
}

fn layer(scaled: F64) -> Int {
  scaled.floor().to_int(-10_000, 10_000) else panic("a field is at least 0.01° wide")
}

// Removes the stars that are within one hop of `here`, and returns them, brightest first.
fn Unvisited.take_near(edit self, here: Visible, visible: [Visible]) -> List<Size> {
  proved require @has_only_stars(visible)
  claim @has_moved(old self, result, here, visible)
  claim every star in 0..visible.size {
    if is_short_hop(visible[star], here, @field_of_view) { not @has(star, visible) }
  }

  (x, y, z) = cube_of(here, @field_of_view)
  var near = List<Size>()
  for offset in 0..27 {
    invariant every star in 0..visible.size {
      if is_short_hop(visible[star], here, @field_of_view)
          and offset_from(here, visible[star], @field_of_view) < offset {
        not @has(star, visible)
      }
    }

    cube = (x + offset % 3 - 1, y + offset / 3 % 3 - 1, z + offset / 9 - 1)
    proof { short_hops_are_neighbors(here, visible, @field_of_view) }
    near.append(@take_from(cube, here, visible))
  }

  proof { short_hops_are_neighbors(here, visible, @field_of_view) }
  near.sort_by(star => visible[star].object.magnitude)
  near
}

// Does that for one cube.
fn Unvisited.take_from(edit self, cube: Cube, here: Visible, visible: [Visible]) -> List<Size> {
  proved require @has_only_stars(visible)
  claim @has_moved(old self, result, here, visible)
  claim every star in 0..visible.size {
    if cube_at(visible[star], @field_of_view) == cube
        and fits(visible[star], here, @field_of_view) {
      not @has(star, visible)
    }
  }

  field_of_view = @field_of_view
  edit stars = @cubes.get(cube) else return []
  var near = List<Size>(), far = List<Size>()
  for done, star in stars {
    invariant every kept in far { stars.has(kept) }
    invariant every i in 0..done { near.has(stars[i]) or far.has(stars[i]) }

    if is_one_hop(visible[star], here, field_of_view) { near.push(star) } else { far.push(star) }
  }

  stars = far
  near
}
