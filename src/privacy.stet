// Proves that nobody else's setup or log makes any difference to a member's next target or her
// awards, or to a refusal of them. Nothing calls this code.
import error
import ./access { she_reads_only_her_rows, Viewer }
import ./names { Id }
import ./routes/advice { Advice }
import ./routes/awards
import ./routes/next
import ./state { State }

// The club's data is the same in both, including its cloudy patches, and so are her own rows.
spec fn differ_only_for_others(viewer: Viewer, a: State, b: State) -> Bool {
  identical(b, State { ..a, setups: b.setups, log: b.log }) and viewer.has_same_rows(a, b)
}

type Outcome<T> = replied(T) | refused(error.Error)

fn advice(viewer: Viewer, state: State, now: Moment, named: Id?) -> Outcome<Advice> fails nothing {
  :replied(next.advice_for(viewer, state, now, named) catch refusal { return :refused(refusal) })
}

fn checklist(viewer: Viewer, state: State, id: Str) -> Outcome<awards.Checklist> fails nothing {
  :replied(awards.checklist(viewer, state, id) catch refusal { return :refused(refusal) })
}

pub proof fn her_next_target_tells_nothing(
  viewer: Viewer,
  a: State,
  b: State,
  now: Moment,
  named: Id?,
) {
  require differ_only_for_others(viewer, a, b)
  claim if advice(viewer, a, now, named) returns first
      and advice(viewer, b, now, named) returns second {
    identical(first, second)
  }

  she_reads_only_her_rows(viewer, a, b)
  if viewer.setup(a) is some(setup) {
    prove identical(a.patches_over(setup.site), b.patches_over(setup.site))
  }
}

pub proof fn her_awards_tell_nothing(viewer: Viewer, a: State, b: State, id: Text) {
  require differ_only_for_others(viewer, a, b)
  claim identical(awards.standings(viewer, a), awards.standings(viewer, b))
  claim identical(checklist(viewer, a, id), checklist(viewer, b, id))

  she_reads_only_her_rows(viewer, a, b)
}
