// Which of the objects in view are targets, and the order in which they're offered.
part of picker

// `at` is its position in the list of visible objects.
data Candidate { at: Size, minutes_left: Int }

// The visible objects that she might be sent to, best first.
fn ranked_candidates(
  visible: [Visible],
  situation: Situation,
  forecast: Forecast,
) -> List<Candidate> {
  proved require identical(forecast, situation.forecast())
  claim every candidate in result {
    candidate.at < visible.size
      and is_wanted(visible[candidate.at], situation)
      and candidate.minutes_left == situation.minutes_left(visible[candidate.at])
  }

  // This lets `pick` rely on the forecast's claims about those minutes, without asking it again.
  claim every candidate in result {
    Visible { direction, object, .. } = visible[candidate.at]
    forecast.minutes_left(direction, object.magnitude, situation.setup.limiting_magnitude) returns _
  }

  claim every at in 0..visible.size {
    if is_wanted(visible[at], situation) {
      any candidate in result { candidate.at == at }
    }
  }

  claim every later in 0..result.size {
    every earlier in 0..later {
      not comes_before(visible[result[later].at], visible[result[earlier].at], situation)
    }
  }

  found = found_objects(situation.log)
  var candidates = List<Candidate>()
  for at, seen in visible {
    if not situation.wants(seen, found) { continue }

    minutes_left = forecast.minutes_left(
      seen.direction, seen.object.magnitude, situation.setup.limiting_magnitude,
    )
    candidates.push(Candidate { at, minutes_left })
  }

  missed = situation.misses()
  candidates.sort_by(
    candidate => situation.rank(visible[candidate.at], candidate.minutes_left, missed)
  )

  candidates
}

fn Situation.wants(self, seen: Visible, found: Set<Text>) -> Bool {
  if @named is some(id) { return seen.id == id }

  // A plain star is only there to hop by, unless an award asks for it.
  (seen.object.kind is not :star or @for_awards.has(seen.id)) and not found.has(seen.id)
}

// The lowest rank is offered first. Each field only settles a tie in those before it, and false is
// lower than true.
data Rank {
  minutes_short: Int,  // of those that she needs
  is_likely_too_faint: Bool,
  minutes_if_urgent: Int,  // All that can wait tie on this.
  history: Int,
  is_on_no_open_award: Bool,
  minutes_left: Int,
  dimmed_magnitude: Dimmed,
  id: Str,
}

Rank is Ordered

// An object with less time than this is about to vanish. The others can wait.
const urgent_minutes = 60

fn Situation.rank(self, target: Visible, minutes_left: Int, missed: Misses) -> Rank {
  Rank {
    minutes_short: max(@setup.minutes_needed - minutes_left, 0),
    is_likely_too_faint: missed.is_likely_too_faint(target.object.kind, target.dimmed_magnitude),
    minutes_if_urgent: min(minutes_left, urgent_minutes),
    history: Int(missed.history(target.id)),
    is_on_no_open_award: not @for_awards.has(target.id),
    minutes_left,
    dimmed_magnitude: target.dimmed_magnitude,
    id: target.id,
  }
}

spec fn is_wanted(target: Visible, situation: Situation) -> Bool {
  if situation.named is some(id) { return target.id == id }

  (target.object.kind is not :star or situation.for_awards.has(target.id))
    and not has_found(situation.log, target.id)
}

spec fn is_last_chance(target: Visible, situation: Situation) -> Bool {
  situation.setup.minutes_needed <= situation.minutes_left(target) < 60
    and not situation.is_likely_too_faint(target)
}

// The order in README.md.
spec fn comes_before(a: Visible, b: Visible, situation: Situation) -> Bool {
  (a_minutes, b_minutes) = (situation.minutes_left(a), situation.minutes_left(b))
  needed = situation.setup.minutes_needed
  if a_minutes != b_minutes and (a_minutes < needed or b_minutes < needed) {
    return a_minutes > b_minutes
  }

  if situation.is_likely_too_faint(a) != situation.is_likely_too_faint(b) {
    return situation.is_likely_too_faint(b)
  }

  if a_minutes != b_minutes and (a_minutes < 60 or b_minutes < 60) { return a_minutes < b_minutes }

  (a_history, b_history) = (situation.history(a), situation.history(b))
  if a_history != b_history { return a_history is :clouded_over or b_history is :too_faint }

  for_awards = situation.for_awards
  if for_awards.has(a.id) != for_awards.has(b.id) { return for_awards.has(a.id) }
  if a_minutes != b_minutes { return a_minutes < b_minutes }
  if a.dimmed_magnitude != b.dimmed_magnitude { return a.dimmed_magnitude < b.dimmed_magnitude }
  a.id < b.id
}

spec fn Situation.is_likely_too_faint(self, target: Visible) -> Bool {
  is_likely_too_faint_in(
    @log, @setup.site, @catalog, target.object.kind, target.dimmed_magnitude, @now,
  )
}

spec fn Situation.history(self, target: Visible) -> History {
  history_in(@log, @setup.site, target.id)
}
