// These tests break each rule in `State.rules` on purpose. The routes never do, so nothing else
// would notice if a rule were weakened or removed.
import ./names { Id }
import ./observer { Outcome }
import ./sky { Position }

const vega = Object { name: "Vega", kind: :star, ra: 279.2347, dec: 38.7837, magnitude: 0.03 }

const roof = Site {
  name: "Roof",
  latitude: 0.0,
  longitude: 0.0,
  naked_eye_magnitude: 3.0,
  skyline: [],
}

const binoculars = Setup { site: "roof", field_of_view: 6, limiting_magnitude: 9.0 }
const sighting = Entry { object: "vega", outcome: :found, site: "roof", at: Moment.epoch() }

fn award_for(object: Str) -> Award {
  Award { name: "First light", objects: Set.of([Text(object)]), needed: 1 }
}

fn sample_state() -> State {
  var state = State {}
  state.objects.put("vega", vega)
  state.objects.put("listed", vega)
  state.awards.put("first", award_for("listed"))
  state.sites.put("roof", roof)
  state.sites.put("park", roof)
  state.setups.put("ann", Private("ann", binoculars))
  add_entry(edit state, "ann", 0)
  add_patch(edit state, "expired", Moment.epoch())
  add_patch(edit state, "current", Moment.epoch() + 1ms)
  state
}

fn add_entry(edit state: State, member: Str, number: Int) {
  state.log.put((member, "{number}"), Private(member, sighting))
}

fn add_patch(edit state: State, id: Str, until: Moment) {
  state.patches.put(("roof", id), Patch { center: Position { altitude: 40, azimuth: 90 }, until })
}

// Returns whether the rules let `user_id` make this edit to the sample state.
fn is_allowed(user_id: Str, make_edit: fn(edit State)) -> Bool {
  is_allowed_in(sample_state(), user_id, make_edit)
}

fn is_allowed_in(before: State, user_id: Str, make_edit: fn(edit State)) -> Bool {
  role = if user_id == "organizer" { organizer_role } else { 0 }
  var after = copy before, tx = saved_state.fake_tx(user_id, Moment.epoch(), role)
  _ = add_member(edit tx, "olga", organizer_role)
  make_edit(edit after)
  saved_state.run_rules(before, after, edit tx)
  tx.broken_rule is none
}

fn add_member(edit tx: Tx, name: Str, role: Int) -> Text {
  id = members.add_account(edit tx, name, members.no_password(), database).id
  members.set_role(edit tx, id, role, members.allowed_by_app(), database)
  id
}

test "an organizer's change has to leave an organizer who can sign in" {
  (role, is_disabled) = (each(0, organizer_role), each(false, true))
  var tx = saved_state.fake_tx("gone", Moment.epoch(), organizer_role)
  id = add_member(edit tx, "pia", role)
  if is_disabled {
    members.disable(edit tx, id, members.allowed_by_app(), database)
  }

  saved_state.run_rules(sample_state(), sample_state(), edit tx)
  expect (tx.broken_rule is none) == (role == organizer_role and not is_disabled)
}

test "only the organizer changes the catalog" {
  expect is_allowed("organizer", state => state.objects.remove("vega"))
  expect not is_allowed("ann", state => state.objects.remove("vega"))
  expect not is_allowed("ann", state => state.objects.put("other", vega))
}

test "the catalog has at most 50,000 objects" {
  expect is_allowed("organizer", state => for i in 2..50_000 { state.objects.put("{i}", vega) })
  expect not is_allowed("organizer", state => for i in 2..50_001 { state.objects.put("{i}", vega) })
}

test "only the organizer changes the sites" {
  expect is_allowed("organizer", state => state.sites.remove("roof"))
  expect not is_allowed("ann", state => state.sites.remove("roof"))
  expect not is_allowed("ann", state => state.sites.put("yard", roof))
}

test "a site is saved only with rooftops that have some width" {
  (wall, line) =
    (site.Rooftop { from: 0, to: 360, altitude: 60 }, site.Rooftop { from: 0, to: 0, altitude: 60 })
  id = each("roof", "yard")
  expect is_allowed("organizer", state => state.sites.put(id, Site { ..roof, skyline: [wall] }))
  expect not is_allowed("organizer", state => state.sites.put(id, Site {
    ..roof,
    skyline: [wall, line],
  }))
}

test "only the organizer changes the awards" {
  expect is_allowed("organizer", state => state.awards.remove("first"))
  expect not is_allowed("ann", state => state.awards.remove("first"))
}

test "an object stays in the catalog while an award lists it" {
  expect not is_allowed("organizer", state => state.objects.remove("listed"))
  expect is_allowed("organizer", state => state.objects.put("listed", Object { ..vega, ra: 1.0 }))
}

test "an award lists only objects in the catalog" {
  id = each("first", "second")
  expect is_allowed("organizer", state => state.awards.put(id, award_for("vega")))
  expect not is_allowed("organizer", state => state.awards.put(id, award_for("unknown")))
}

test "there are at most 100 awards" {
  award = award_for("vega")
  expect is_allowed("organizer", state => for i in 1..100 { state.awards.put("{i}", award) })
  expect not is_allowed("organizer", state => for i in 1..101 { state.awards.put("{i}", award) })
}

test "a member changes only her own setup" {
  expect is_allowed("ann", state => state.setups.remove("ann"))
  expect not is_allowed(each("bo", "organizer"), state => state.setups.remove("ann"))
  expect not is_allowed("bo", state => state.setups.put("bo", Private("ann", binoculars)))
}

test "a member changes only her own log" {
  expect is_allowed("ann", state => state.log.remove(("ann", "0")))
  expect not is_allowed(each("bo", "organizer"), state => state.log.remove(("ann", "0")))
  expect not is_allowed("bo", state => add_entry(edit state, "ann", 1))
  expect not is_allowed("bo", state => state.log.put(("bo", "0"), Private("ann", sighting)))
}

test "a report is logged for her site, at the time that it arrives" {
  expect is_allowed("ann", state => add_entry(edit state, "ann", 1))
  entry = each(Entry { ..sighting, site: "park" }, Entry { ..sighting, at: Moment.epoch() - 1ms })
  expect not is_allowed(
    "ann",
    state => state.log.put(("ann", each("0", "1")), Private("ann", entry)),
  )
}

test "a report keeps its object's dimmed magnitude on arrival" {
  var before = sample_state()
  before.objects.put("overhead", Object { ..vega, ra: 100.0, dec: 0.0 })
  kept: List<dimming.Dimmed?> = [none, 0.28, 0.03]  // A half Moon has just risen.
  objects: List<Id> = ["vega", "overhead"]          // Vega is below the horizon.
  (i, j) = (each(0..2), each(0..3))
  entry = Private("ann", Entry { ..sighting, object: objects[i], dimmed_magnitude: kept[j] })
  expect is_allowed_in(before, "ann", state => state.log.put(("ann", "1"), entry)) == (i == j)
}

test "a log has at most 20,000 entries" {
  expect is_allowed("ann", state => for i in 1..20_000 { add_entry(edit state, "ann", i) })
  expect not is_allowed("ann", state => for i in 1..20_001 { add_entry(edit state, "ann", i) })
}

// Ann, who's on the roof, logs cloud over Vega at this site, and the change saves this patch there.
fn may_report_cloud(site: Id, patch: Patch?) -> Bool {
  is_allowed("ann", state => {
    state.log.put(("ann", "1"), Private("ann", Entry { ..sighting, outcome: :clouded_over, site }))
    if patch is some(saved) { state.patches.put((site, "1"), saved) }
  })
}

test "a report of cloud leaves a patch over its object, at her site" {
  center = roof.sky(Moment.epoch()).position_of(vega.direction())
  patch = Patch { center, until: Moment.epoch() + 30m }
  expect may_report_cloud("roof", patch)
  expect not may_report_cloud("roof", none)
  expect not may_report_cloud("park", patch)
  expect not may_report_cloud("roof", Patch { ..patch, until: patch.until - 1ms })
  expect not may_report_cloud("roof", Patch {
    ..patch,
    center: Position { ..center, altitude: 40 },
  })
}

// A limit that members share would let one of them shut out the rest.
test "however much the others have saved, she may save her setup and make any report" {
  var crowded = sample_state()
  for i in 0..60_000 {
    crowded.setups.put("{i}", Private("{i}", binoculars))
    add_entry(edit crowded, "{i}", 0)
    add_patch(edit crowded, "other-{i}", Moment.epoch() + 30m)
  }

  center = roof.sky(Moment.epoch()).position_of(vega.direction())
  sites: List<Id> = ["roof", "park"]
  for site in sites {
    setup = Private("ann", Setup { ..binoculars, site, field_of_view: 7 })
    expect is_allowed_in(crowded, "ann", state => state.setups.put("ann", setup))
    crowded.setups.put("ann", setup)
    for outcome in Outcome.all {
      expect is_allowed_in(crowded, "ann", state => {
        state.log.put(("ann", "1"), Private("ann", Entry { ..sighting, outcome, site }))
        if outcome is :clouded_over {
          state.patches.put((site, "1"), Patch { center, until: Moment.epoch() + 30m })
        }
      })
    }
  }
}

test "a cloudy patch stays until its time is up" {
  expect is_allowed("ann", state => state.patches.remove(("roof", "expired")))
  expect not is_allowed(
    each("ann", "organizer"),
    state => state.patches.remove(("roof", "current")),
  )
  expect not is_allowed("ann", state => add_patch(edit state, "current", Moment.epoch()))

  var state = sample_state()
  state.remove_expired_patches(Moment.epoch())
  expect state.patches.all().keys() == [("roof", "current")]
}

test "expired patches are removed a thousand at a time" {
  var state = sample_state()
  for i in 1..1_500 { add_patch(edit state, "{i}", Moment.epoch()) }
  for left in [501, 1] {
    state.remove_expired_patches(Moment.epoch())
    expect state.patches.size() == left
  }
}

test "a removed member's rows are deleted, and nobody else's are" {
  member = each("ann", "bo")
  var state = sample_state(), tx = saved_state.fake_tx(member, Moment.epoch())
  state.remove_member(edit tx, member)
  expect state.setups.has("ann") == (member == "bo")
  expect state.log.has(("ann", "0")) == (member == "bo")
}
