// What a member can be sent to, or by way of. It has to be in view both now and in 5 minutes, so
// that she has time to get there.
part of picker

fn visible_objects(situation: Situation, forecast: Forecast) -> List<Visible> {
  proved require identical(forecast, situation.forecast())
  claim every seen in result { is_in_view(seen, situation) }
  claim every stop: Visible {
    if is_in_view(stop, situation) {
      any seen in result { identical(stop, seen) }
    }
  }

  (overhead, cover) = (situation.site.sky(situation.now), Cover(situation.patches, situation.now))
  (missed, limit) = (situation.misses(), situation.setup.limiting_magnitude)
  var visible = List<Visible>()
  for at, (id, object) in situation.catalog {
    invariant every seen in visible { is_in_view(seen, situation) }
    invariant every stop: Visible {
      if is_listed(stop, situation.catalog[..at]) and can_see(stop, situation) {
        any seen in visible { identical(stop, seen) }
      }
    }

    // The steps in this loop show that a stop which is in view, and has this object, is the very
    // one that's pushed. So none is overlooked.
    direction = object.direction()
    prove every stop: Visible {
      if identical(stop.object, object) and can_see(stop, situation) {
        identical(stop.direction, direction)
          and forecast.dimmed_if_within(direction, object.magnitude, limit) == stop.dimmed_magnitude
          and forecast.clears_skyline_for_a_step(direction)
      }
    }

    prove every stop: Visible {
      if is_listed(stop, situation.catalog[..at + 1]) {
        is_listed(stop, situation.catalog[..at])
          or (stop.id == id and identical(stop.object, object))
      }
    }

    dimmed_magnitude = forecast.dimmed_if_within(direction, object.magnitude, limit) else continue
    if missed.is_resting(id, dimmed_magnitude) and situation.named != id { continue }

    (position, soon) =
      (overhead.position_of(direction), forecast.position_after(direction, step_minutes))
    prove every stop: Visible {
      if identical(stop.object, object) and is_placed_right(stop, situation) {
        identical(stop.direction, direction) and stop.position == position
      }
    }

    prove every stop: Visible {
      if identical(stop.direction, direction) and stop.position == position {
        stays_out_of_cloud(stop, situation) == not (cover.hides(position) or cover.hides(soon))
      }
    }

    if not site.is_above(situation.site.skyline, position) { continue }
    if not forecast.clears_skyline_for_a_step(direction) { continue }
    if cover.hides(position) or cover.hides(soon) { continue }
    visible.push(Visible { id, object, direction, position, dimmed_magnitude })
  }

  visible
}

spec fn is_in_view(stop: Visible, situation: Situation) -> Bool {
  is_listed(stop, situation.catalog) and can_see(stop, situation)
}

spec fn is_listed(stop: Visible, catalog: [(Text, Object)]) -> Bool {
  any listed in catalog { listed.0 == stop.id and identical(listed.1, stop.object) }
}

spec fn can_see(stop: Visible, situation: Situation) -> Bool {
  is_placed_right(stop, situation)
    and stays_above_skyline(stop, situation)
    and stays_out_of_cloud(stop, situation)
    and stays_within_limit(stop, situation)
    and not is_resting(stop, situation)
}

// The stop is where its coordinates put it.
spec fn is_placed_right(stop: Visible, situation: Situation) -> Bool {
  (x, y, z) = on_sphere(stop.object.ra, stop.object.dec)
  identical(stop.direction, Direction { x, y, z })
    and stop.position == situation.site.sky(situation.now).position_of(stop.direction)
}

// It's above it now, and for all of the next 5 minutes. Something that grazes the skyline may count
// either way, so that goes by the forecast, whose own claim says which answers it may give.
spec fn stays_above_skyline(stop: Visible, situation: Situation) -> Bool {
  clears(situation.site.skyline, stop.position)
    and situation.forecast().clears_skyline_for_a_step(stop.direction)
}

// Neither now nor in 5 minutes is it in a patch that's current now, even one that ends sooner.
spec fn stays_out_of_cloud(stop: Visible, situation: Situation) -> Bool {
  opaque
  soon = situation.forecast().position_after(stop.direction, 5)
  not is_cloudy(situation.patches, stop.position, situation.now)
    and not is_cloudy(situation.patches, soon, situation.now)
}

// It's within her limit now and in 5 minutes, and has its dimmed magnitude now.
spec fn stays_within_limit(stop: Visible, situation: Situation) -> Bool {
  limit = situation.setup.limiting_magnitude
  situation.forecast().dimmed_if_within(stop.direction, stop.object.magnitude, limit)
    == stop.dimmed_magnitude
}

// Naming an object lifts its own rest.
spec fn is_resting(stop: Visible, situation: Situation) -> Bool {
  situation.named != stop.id
    and should_rest(
      situation.log, situation.setup.site, stop.id, stop.dimmed_magnitude, situation.now,
    )
}
