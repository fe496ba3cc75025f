// Finds a chain of stars that leads from one that the naked eye can see to a target.
import ./catalog { Object }
import ./geometry { degrees_between }
import ./observer { FieldOfView }
import ./sky { Degrees, Direction, Position }

// An object that the member can see now. `direction` is the object's, kept to save working it out.
pub data Visible { id: Text, object: Object, direction: Direction, position: Position }

pub data Eyes { field_of_view: FieldOfView, naked_eye_magnitude: F64 }

pub fn hop_length(from: Visible, to: Visible) -> Degrees {
  sky.separation(from.direction, to.direction)
}

fn is_one_hop(from: Visible, to: Visible, field_of_view: FieldOfView) -> Bool {
  claim result == fits(from, to, field_of_view)

  hop_length(from, to) <= field_of_view
}

// The angle between the two is no more than the field is wide. Both are in hundredths of a degree.
pub spec fn fits(from: Visible, to: Visible, field_of_view: FieldOfView) -> Bool {
  (a, b) = (from.direction, to.direction)
  (degrees_between((a.x, a.y, a.z), (b.x, b.y, b.z)) * 100.0).ceil() <= F64(field_of_view.units)
}

fn Eyes.can_start_at(self, object: Object) -> Bool {
  object.kind.is_star and object.magnitude <= @naked_eye_magnitude
}

spec fn can_hop(from: Visible, to: Visible, field_of_view: FieldOfView) -> Bool {
  is_star(from) and fits(from, to, field_of_view)
}

spec fn is_star(stop: Visible) -> Bool { stop.object.kind is :star | :double_star }

// A chain begins at a naked-eye star, and each hop is from a star and fits the field of view.
pub spec fn can_follow(chain: [Visible], eyes: Eyes) -> Bool {
  chain.size >= 1
    and is_star(chain[0])
    and chain[0].object.magnitude <= eyes.naked_eye_magnitude
    and every i in 1..chain.size { can_hop(chain[i - 1], chain[i], eyes.field_of_view) }
}

// Finds the first of `targets`, which are positions in `visible`, that a chain leads to. Returns
// its position in `targets`, and a chain to it that has the fewest hops.
pub fn first_reachable(visible: [Visible], targets: [Size], eyes: Eyes) -> (Size, List<Visible>)? {
  claim if result is some((chosen, chain)) {
    chosen < targets.size
      and targets[chosen] < visible.size
      and can_follow(chain, eyes)
      and identical(chain[chain.size - 1], visible[targets[chosen]])
      and are_among(chain, visible)
  }

  // A search that fails has only visited stars that lead nowhere, so the next one can skip them.
  var unvisited = Unvisited(visible, eyes.field_of_view)
  for chosen, target in targets {
    if search_from(target, visible, eyes, edit unvisited) is some(chain) { return (chosen, chain) }
  }

  none
}

pub spec fn are_among(chain: [Visible], visible: [Visible]) -> Bool {
  every stop in chain {
    any seen in visible { identical(stop, seen) }
  }
}

// `stop` is a position in `visible`, and `next` is the step that's one hop nearer to the target.
// The first step is the target itself.
data Step { stop: Size, next: Size }

spec fn are_linked(steps: [Step], visible: [Visible], field_of_view: FieldOfView) -> Bool {
  (every step in steps { step.stop < visible.size }) and every i in 1..steps.size {
    steps[i].next < i
      and can_hop(visible[steps[i].stop], visible[steps[steps[i].next].stop], field_of_view)
  }
}

// Searches outward from the target, breadth first, until it meets a naked-eye star.
fn search_from(
  target: Size,
  visible: [Visible],
  eyes: Eyes,
  edit unvisited: Unvisited,
) -> List<Visible>? {
  require target < visible.size
  proved require unvisited.has_only_stars(visible)
  claim unvisited.has_only_stars(visible)
  claim if result is some(chain) {
    can_follow(chain, eyes)
      and identical(chain[chain.size - 1], visible[target])
      and are_among(chain, visible)
  }

  var steps: List<Step> = [Step { stop: target, next: 0 }], at: Size = 0
  while at < steps.size {
    invariant are_linked(steps, visible, eyes.field_of_view)

    here = visible[steps[at].stop]
    if eyes.can_start_at(here.object) { return chain_from(at, steps, visible, eyes.field_of_view) }
    for star in unvisited.take_near(here, visible, eyes.field_of_view) {
      steps.push(Step { stop: star, next: at })
    }

    at += 1
  }

  none
}

fn chain_from(
  start: Size,
  steps: [Step],
  visible: [Visible],
  field_of_view: FieldOfView,
) -> List<Visible> {
  proved require start < steps.size and are_linked(steps, visible, field_of_view)
  claim result.size >= 1 and are_among(result, visible)
  claim identical(result[0], visible[steps[start].stop])
  claim identical(result[result.size - 1], visible[steps[0].stop])
  claim every i in 1..result.size { can_hop(result[i - 1], result[i], field_of_view) }

  var chain: List<Visible> = [visible[steps[start].stop]], at = start
  while at > 0 {
    invariant identical(chain[chain.size - 1], visible[steps[at].stop])

    at = steps[at].next
    chain.push(visible[steps[at].stop])
  }

  chain
}

// The stars that no search has reached yet. Their directions are sorted into cubes as wide as the
// field of view, so all that are within one hop of a point are in the 27 cubes around it.
type Unvisited { cube_width: F64, cubes: Map<Cube, List<Size>> = Map() }
type Cube = (Int, Int, Int)

spec fn Unvisited.has_only_stars(self, visible: [Visible]) -> Bool {
  every _, stars in @cubes {
    every star in stars { star < visible.size and is_star(visible[star]) }
  }
}

fn Unvisited.new(visible: [Visible], field_of_view: FieldOfView) -> Unvisited {
  claim result.has_only_stars(visible)

  var unvisited = Unvisited { cube_width: F64(field_of_view).to_radians() }
  for at, seen in visible {
    if not seen.object.kind.is_star { continue }
    cube = unvisited.cube_of(seen.direction)
    unvisited.cubes.get_or_insert(cube, []).push(at)
  }

  unvisited
}

fn Unvisited.cube_of(self, direction: Direction) -> Cube {
  (@layer(direction.x), @layer(direction.y), @layer(direction.z))
}

fn Unvisited.layer(self, coordinate: F64) -> Int {
  (coordinate / @cube_width).floor().to_int(-10_000, 10_000)
    else panic("a field is at least 0.01° wide")
}

// Removes the stars that are within one hop of `here`, and returns them, brightest first.
fn Unvisited.take_near(
  edit self,
  here: Visible,
  visible: [Visible],
  field_of_view: FieldOfView,
) -> List<Size> {
  proved require @has_only_stars(visible)
  claim @has_only_stars(visible)
  claim every star in result {
    star < visible.size and can_hop(visible[star], here, field_of_view)
  }

  (x, y, z) = @cube_of(here.direction)
  var near = List<Size>()
  for offset in 0..27 {
    edit stars =
      @cubes.get((x + offset % 3 - 1, y + offset / 3 % 3 - 1, z + offset / 9 - 1)) else continue
    var far = List<Size>()
    for star in stars {
      if is_one_hop(visible[star], here, field_of_view) { near.push(star) } else { far.push(star) }
    }

    stars = far
  }

  near.sort_by(star => visible[star].object.magnitude)
  near
}
