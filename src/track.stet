// Whether an object stays above the skyline on its way from one position to the next.
import ./site { clears, clears_rooftop, passes_over, Rooftop, Site, Sweep }
import ./sky { Direction, Position }

// An object's way across a site's sky. Times along it are in milliseconds from `start`, since it
// may pass behind a mast in far less than a second.
pub data Track { site: read Site, object: Direction, start: Moment }

pub data Look { ms: Size, position: Position }

pub fn Track.look(self, ms: Size) -> Look {
  Look { ms, position: @site.sky(@start + 1ms * ms).position_of(@object) }
}

// In 5 minutes an object strays less than 0.002° from a great circle. Along one of those, its
// azimuth turns only one way, and it's never lower than at both ends. So it can only be hidden by a
// rooftop that meets the sweep between two looks. The prover has no trigonometry, so that's only
// tested.
pub fn Track.stays_up(self, from: Look, to: Look) -> Bool {
  claim if @are_close(from, to) {
    if result { @is_up_throughout(from.ms, to.ms) } else { @is_ever_hidden(from.ms, to.ms) }
  }

  sweep = Sweep(from.position, to.position)
  from.position.altitude > 0
    and to.position.altitude > 0
    and @site.skyline.all(rooftop => not rooftop.meets(sweep) or @gets_past(rooftop, from, to))
}

// Splits the time until the object is seen behind the rooftop, or each part's sweep misses it.
fn Track.gets_past(self, rooftop: Rooftop, from: Look, to: Look) -> Bool {
  claim terminates
  decreases to.ms - from.ms
  claim if result {
    clears_rooftop(rooftop, from.position) and clears_rooftop(rooftop, to.position)
  }

  claim if @are_close(from, to) {
    if result {
      every ms in from.ms..=to.ms { @is_clear_of(rooftop, ms) }
    } else {
      any ms in from.ms..=to.ms { not clears_rooftop(rooftop, @look(ms).position) }
    }
  }

  if rooftop.hides(from.position) or rooftop.hides(to.position) { return false }
  if to.ms - from.ms <= 1 or not rooftop.meets(Sweep(from.position, to.position)) { return true }

  middle = @look(likely_crossing(rooftop, from, to))

  // allow(deep-input): each part is at most seven eighths as long as the whole
  @gets_past(rooftop, from, middle) and @gets_past(rooftop, middle, to)
}

// When the object would reach the rooftop at a steady rate. Any time between the looks would do,
// but this finds a thin mast far sooner than halving. It keeps away from the ends, since the rate
// isn't steady near the zenith.
fn likely_crossing(rooftop: Rooftop, from: Look, to: Look) -> Size {
  require to.ms - from.ms >= 2
  claim from.ms < result < to.ms

  (before, after) = (rooftop.gap_to(from.position).units, rooftop.gap_to(to.position).units)
  length = to.ms - from.ms
  margin = length.ceil_div(8)
  from.ms + (length * before / max(before + after, 1)).clamp(margin, length - margin)
}

pub spec fn ms_in(minutes: Int) -> Int { 60_000 * minutes }

// Both looks are of this track, in order, and at most 5 minutes apart. That's spelled out on
// purpose, since the fact that `stays_up` relies on has only been tested for so long, whatever a
// step is.
spec fn Track.are_close(self, from: Look, to: Look) -> Bool {
  from == @look(from.ms) and to == @look(to.ms) and 0 <= to.ms - from.ms <= ms_in(5)
}

// The object is clear of the rooftop at this moment, or is between two close looks that pass over
// it.
spec fn Track.is_clear_of(self, rooftop: Rooftop, ms: Size) -> Bool {
  clears_rooftop(rooftop, @look(ms).position) or any from: Look {
    any to: Look {
      @are_close(from, to)
        and from.ms <= ms <= to.ms
        and passes_over(rooftop, from.position, to.position)
    }
  }
}

pub spec fn Track.is_up_throughout(self, first: Size, last: Size) -> Bool {
  opaque
  @is_up_at(first) and @is_up_at(last) and every rooftop in @site.skyline {
    every ms in first..=last { @is_clear_of(rooftop, ms) }
  }
}

pub spec fn Track.is_ever_hidden(self, first: Size, last: Size) -> Bool {
  opaque
  any ms in first..=last { not @is_up_at(ms) }
}

spec fn Track.is_up_at(self, ms: Size) -> Bool { clears(@site.skyline, @look(ms).position) }
