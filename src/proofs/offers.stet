// Why an offer's chain and minutes are as good as the visible objects that they came from. These
// steps are apart from `pick`, since the prover is far quicker at them with less to look at.
part of picker

proof fn copies_are_in_view(chain: [Visible], visible: [Visible], situation: Situation) {
  require are_among(chain, visible) and every seen in visible { is_in_view(seen, situation) }
  claim every stop in chain { is_in_view(stop, situation) }
}

proof fn its_minutes_are_right(target: Visible, seen: Visible, minutes: Int, situation: Situation) {
  spec forecast = situation.forecast()
  spec (direction, magnitude, limit) =
    (seen.direction, seen.object.magnitude, situation.setup.limiting_magnitude)

  require forecast.dark_minutes >= 5 and identical(target, seen) and can_see(seen, situation)
  require forecast.minutes_left(direction, magnitude, limit) returns _
  require minutes == forecast.minutes_left(direction, magnitude, limit)

  claim 5 <= minutes <= 180 and minutes % 5 == 0
  claim lasts_for(target, minutes, situation)
  claim minutes == 180 or is_lost_by(target, minutes + 5, situation)

  prove forecast.clears_skyline_for_a_step(direction)
  prove forecast.shows_after(direction, magnitude, limit, 0)
    and forecast.shows_after(direction, magnitude, limit, 5)
  prove minutes == forecast.dark_minutes
    or forecast.is_hidden_within(direction, minutes + 5)
    or not forecast.shows_after(direction, magnitude, limit, minutes + 5)
  copies_fare_alike(
    forecast,
    (target.direction, target.object.magnitude),
    (direction, magnitude),
    limit,
  )
}
