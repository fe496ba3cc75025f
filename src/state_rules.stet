// The rules that every change to the stored data has to pass. Each is checked as the server runs,
// and is written in one of three ways:
// - With `keeps_rule` and a `proved require`, it's also proved that no route can break it. Use this
//   where you can. Both lines have to be in `rules` itself, and not in a helper.
// - With `guard_rule` and a `message`, the rule is itself how an honest request is refused, with
//   409. Routes are meant to run into it, so there's nothing to prove.
// - With `guard_rule` alone, no route should break it, but that isn't proved. The two such rules
//   work out the sky over again, and compare the result with what's saved.
part of state

pub State is saved_state.Stored {
  keeps_members = true

  // This runs after every change, whichever route made it. If a rule is broken, nothing is saved.
  fn rules(before: State, after: State, edit tx: Tx) {
    // A new table won't compile until it's listed here.
    State { objects, sites: _, awards, setups: _, log, patches } = after
    (is_organizer, writer) = (tx.role >= organizer_role, access.writer_for(tx))

    // Who may change what.
    by_organizer = tx.keeps_rule(
      "only the organizer changes the catalog, the sites and the awards",
      is_organizer or leaves_club_data_alone(before, after),
    )
    proved require by_organizer

    own_setup = tx.keeps_rule(
      "a member changes only her own setup",
      changes_only_setup_of(tx.user_id, before, after),
    )
    proved require own_setup

    own_log = tx.keeps_rule(
      "a member changes only her own log",
      changes_only_log_of(tx.user_id, before, after),
    )
    proved require own_log

    tx.guard_rule(
      "the club keeps an organizer",
      not is_organizer or has_organizer(tx),
      message: "You're the club's only organizer, so you can't leave until there's another.",
    )

    // Sites.
    have_width = tx.keeps_rule(
      "a site is saved only with rooftops that have some width",
      new_rooftops_have_width(before, after),
    )
    proved require have_width

    // Awards.
    only_known = tx.keeps_rule(
      "an award lists only objects in the catalog",
      new_awards_list_known_objects(before, after),
    )
    proved require only_known

    tx.guard_rule(
      "an object stays in the catalog while an award lists it",
      keeps_listed_objects(before, after),
      message: "An award lists that object.",
    )

    // Reports.
    as_it_happens = tx.keeps_rule(
      "a report is logged for her site, at the time that it arrives",
      reports_are_here_and_now(before, after, writer, tx.now),
    )
    proved require as_it_happens

    tx.guard_rule(
      "a report keeps its object's dimmed magnitude on arrival",
      reports_keep_dimmed_magnitudes(before, after, writer),
    )

    // Cloudy patches.
    leaves_patch = tx.keeps_rule(
      "a report of cloud leaves a patch at her site",
      clouds_leave_patches(before, after, writer),
    )
    proved require leaves_patch

    tx.guard_rule(
      "a report's patch is centered on its object",
      patches_are_centered(before, after, writer, tx.now),
    )

    only_expired = tx.keeps_rule(
      "a cloudy patch stays until its time is up",
      patches.all_old_rows(before.patches, patch => patch.until <= tx.now),
    )
    proved require only_expired

    // Limits.
    tx.guard_rule(
      "there are at most 100 awards",
      awards.size() <= 100,
      message: "There are too many awards.",
    )

    tx.guard_rule(
      "a log has at most 20,000 entries",
      log.count_under(tx.user_id) <= 20_000,
      message: "Your log is full. Delete some entries first.",
    )

    tx.guard_rule(
      "the catalog has at most 50,000 objects",
      objects.size() <= 50_000,
      message: "The catalog is full.",
    )
  }
}

inline fn leaves_club_data_alone(before: State, after: State) -> Bool {
  after.objects.all_changes(before.objects, (_, _, _) => false)
    and after.sites.all_changes(before.sites, (_, _, _) => false)
    and after.awards.all_changes(before.awards, (_, _, _) => false)
}

inline fn changes_only_setup_of(member: Str, before: State, after: State) -> Bool {
  after.setups.all_changes(before.setups, (key, _, _) => key == member)
    and after.setups.all_new_values(before.setups, row => row.owner, owner => owner == member)
}

inline fn changes_only_log_of(member: Str, before: State, after: State) -> Bool {
  after.log.all_changes(before.log, (key, _, _) => key.0 == member)
    and after.log.all_new_values(before.log, row => row.owner, owner => owner == member)
}

// The writer usually is one, which saves listing every member.
fn has_organizer(tx: Tx) -> Bool {
  (tx.members.get(tx.user_id) is some(writer) and can_organize(writer))
    or tx.members.list().items.any(can_organize)
}

fn can_organize(member: Member) -> Bool { member.role >= organizer_role and not member.disabled }

// Sites that an older release saved may have rooftops with none, which count as masts.
inline fn new_rooftops_have_width(before: State, after: State) -> Bool {
  after.sites.all_changes(before.sites, (_, _, site) => {
    saved = site else return true  // It has been removed.
    saved.skyline.all(rooftop => rooftop.has_width())
  })
}

inline fn new_awards_list_known_objects(before: State, after: State) -> Bool {
  after.awards.all_changes(before.awards, (_, _, award) => {
    saved = award else return true  // It has been removed.
    saved.objects.all(object => after.objects.has(object))
  })
}

inline fn keeps_listed_objects(before: State, after: State) -> Bool {
  after.objects.all_changes(before.objects, (id, _, object) => {
    object is not none or not after.awards.all().any(row => row.value().objects.has(id))
  })
}

inline fn reports_are_here_and_now(
  before: State,
  after: State,
  writer: Viewer,
  now: Moment,
) -> Bool {
  all_saved_reports(before, after, writer, (_, entry) => {
    entry.at == now and writer.setup(after) is some(setup) and setup.site == entry.site
  })
}

inline fn reports_keep_dimmed_magnitudes(before: State, after: State, writer: Viewer) -> Bool {
  all_saved_reports(before, after, writer, (_, entry) => {
    after.sites.get(entry.site) is some(site)
      and after.objects.get(entry.object) is some(object)
      and entry.dimmed_magnitude == dimmed_at(site, entry.at, object.direction(), object.magnitude)
  })
}

inline fn clouds_leave_patches(before: State, after: State, writer: Viewer) -> Bool {
  all_saved_reports(before, after, writer, (id, entry) => {
    if entry.outcome is not :clouded_over { return true }
    after.patches.get((entry.site, id)) is some(patch) and patch.until == entry.at + 30m
  })
}

inline fn patches_are_centered(before: State, after: State, writer: Viewer, now: Moment) -> Bool {
  all_saved_reports(before, after, writer, (id, entry) => {
    if entry.outcome is not :clouded_over { return true }
    after.sites.get(entry.site) is some(site)
      and after.objects.get(entry.object) is some(object)
      and after.patches.get((entry.site, id)) is some(patch)
      and patch.center == site.sky(now).position_of(object.direction())
  })
}

// Whether `rule` is true of each report that a change saves, given its id.
inline fn all_saved_reports(
  before: State,
  after: State,
  writer: Viewer,
  rule: fn(Str, Entry) -> Bool,
) -> Bool {
  after.log.all_changes(before.log, ((_, id), _, stored) => {
    // A report that's deleted leaves nothing to check.
    row = stored else return true

    // Someone else's can't be read here, and the rule about her own log refuses it.
    entry = writer.entry(row) else return true
    rule(id, entry)
  })
}
