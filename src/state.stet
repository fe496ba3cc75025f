// The stored data, and the rules that it follows. Rows are kept in memory, and each change is
// synced to a log on disk before its response is sent.
import server/members { Member }
import server/private_rows { Private }
import server/saved_state { Tx }
import server/store
import ./access { Viewer }
import ./award { Award }
import ./catalog { Object }
import ./clouds { Patch }
import ./dimming { dimmed_at }
import ./observer { Entry, Setup }
import ./site { Site }

pub const organizer_role = 1

pub type State {
  pub objects: store.Table<Text, Object> = store.Table(),
  pub sites: store.Table<Text, Site> = store.Table(),
  pub awards: store.Table<Text, Award> = store.Table(),
  pub setups: store.Table<Text, Private<Setup>> = store.Table(),       // by member
  pub log: store.Table<(Text, Text), Private<Entry>> = store.Table(),  // by member and id
  pub patches: Patches = store.Table(),                                // by site and id
}

pub State is store.Tables

pub type Patches = store.Table<(Text, Text), Patch, store.InMemory, PatchIndexes>
pub data PatchIndexes { until: store.Index<Moment> }

pub PatchIndexes is store.Indexes<(Text, Text), Patch> {
  fn add_keys(edit self, _key: (Text, Text), patch: Patch) { @until.add(patch.until) }
}

pub const database = saved_state.Database<State>.new()

fn State.is_listed(self, object: Str) -> Bool {
  @awards.all().any(row => row.value().objects.has(object))
}

pub fn State.patches_over(self, site: Str) -> List<Patch> {
  claim every patch: Patch { result.has(patch) == @has_patch(site, patch) }

  @patches.all().under(site).to_list().map(((_, patch)) => patch)
}

pub spec fn State.has_patch(self, site: Str, patch: Patch) -> Bool {
  any key: (Text, Text) { key.0 == site and @patches.row(key) == patch }
}

// Other writers wait for this, so any past the first thousand are left for the next call.
pub fn State.remove_expired_patches(edit self, now: Moment) {
  claim every key: (Text, Text) {
    if (old @patches).row(key) is some(patch) and now < patch.until { @patches.row(key) == patch }
  }

  for key in @patches.all_by(it => it.until).through(now).limit(1_000).keys() {
    if @patches.get(key) is some(patch) and patch.until <= now { @patches.remove(key) }
  }
}

// Deletes a removed member's rows. The library calls it as that member.
pub fn State.remove_member(edit self, edit tx: Tx, _member_id: Str) {
  // A new table won't compile until it's listed here.
  State { objects: _, sites: _, awards: _, setups: _, log: _, patches: _ } = self
  @setups.remove(tx.user_id)
  _ = @log.remove_range(:under(tx.user_id))
}

// The writer usually is one, which saves listing every member.
fn has_organizer(tx: Tx) -> Bool {
  (tx.members.get(tx.user_id) is some(writer) and can_organize(writer))
    or tx.members.list().items.any(can_organize)
}

fn can_organize(member: Member) -> Bool { member.role >= organizer_role and not member.disabled }

// Whether `rule` is true of each report of cloud that a change saves, given its id.
inline fn all_cloud_reports(
  before: State,
  after: State,
  writer: Viewer,
  rule: fn(Str, Entry) -> Bool,
) -> Bool {
  after.log.all_changes(before.log, ((_, id), _, stored) => {
    entry = writer.entry(stored else return true) else return true
    entry.outcome is not :clouded_over or rule(id, entry)
  })
}

pub State is saved_state.Stored {
  keeps_members = true

  // This runs after every change, whichever route made it. If a rule is broken, nothing is saved.
  fn rules(before: State, after: State, edit tx: Tx) {
    // A new table won't compile until it's listed here.
    State { objects, sites, awards, setups, log, patches } = after

    is_organizer = tx.role >= organizer_role
    by_organizer = objects.all_changes(before.objects, (_, _, _) => is_organizer)
      and sites.all_changes(before.sites, (_, _, _) => is_organizer)
      and awards.all_changes(before.awards, (_, _, _) => is_organizer)
    kept_by_organizer = tx.keeps_rule(
      "only the organizer changes the catalog, the sites and the awards",
      by_organizer,
    )
    proved require kept_by_organizer

    tx.guard_rule(
      "the club keeps an organizer",
      not is_organizer or has_organizer(tx),
      message: "You're the club's only organizer, so you can't leave until there's another.",
    )

    // Sites that an older release saved may have such rooftops, which count as masts.
    have_width = sites.all_changes(before.sites, (_, _, site) => {
      (site else return true).skyline.all(rooftop => rooftop.has_width())
    })

    kept_have_width =
      tx.keeps_rule("a site is saved only with rooftops that have some width", have_width)
    proved require kept_have_width

    only_known = awards.all_changes(before.awards, (_, _, award) => {
      (award else return true).objects.all(object => objects.has(object))
    })

    kept_only_known = tx.keeps_rule("an award lists only objects in the catalog", only_known)
    proved require kept_only_known

    tx.guard_rule(
      "an object stays in the catalog while an award lists it",
      objects.all_changes(
        before.objects,
        (id, _, object) => object is not none or not after.is_listed(id),
      ),
      message: "An award lists that object.",
    )

    tx.guard_rule(
      "there are at most 100 awards",
      awards.size() <= 100,
      message: "There are too many awards.",
    )

    own_setup = setups.all_changes(before.setups, (member, _, _) => member == tx.user_id)
      and setups.all_new_values(before.setups, row => row.owner, owner => owner == tx.user_id)
    kept_own_setup = tx.keeps_rule("a member changes only her own setup", own_setup)
    proved require kept_own_setup

    own_log = log.all_changes(before.log, ((member, _), _, _) => member == tx.user_id)
      and log.all_new_values(before.log, row => row.owner, owner => owner == tx.user_id)
    kept_own_log = tx.keeps_rule("a member changes only her own log", own_log)
    proved require kept_own_log

    writer = access.writer_for(tx)
    as_it_happens = log.all_changes(before.log, (_, _, stored) => {
      entry = writer.entry(stored else return true) else return true
      entry.at == tx.now and writer.setup(after) is some(setup) and setup.site == entry.site
    })

    kept_as_it_happens =
      tx.keeps_rule("a report is logged for her site, at the time that it arrives", as_it_happens)
    proved require kept_as_it_happens

    is_dimmed = log.all_changes(before.log, (_, _, stored) => {
      entry = writer.entry(stored else return true) else return true
      sites.get(entry.site) is some(site)
        and objects.get(entry.object) is some(object)
        and entry.dimmed_magnitude
          == dimmed_at(site, entry.at, object.direction(), object.magnitude)
    })

    tx.guard_rule("a report keeps its object's dimmed magnitude on arrival", is_dimmed)

    leaves_patch = all_cloud_reports(before, after, writer, (id, entry) => {
      patches.get((entry.site, id)) is some(patch) and patch.until == entry.at + 30m
    })

    kept_leaves_patch = tx.keeps_rule("a report of cloud leaves a patch at her site", leaves_patch)
    proved require kept_leaves_patch

    is_centered = all_cloud_reports(before, after, writer, (id, entry) => {
      sites.get(entry.site) is some(site)
        and objects.get(entry.object) is some(object)
        and patches.get((entry.site, id)) is some(patch)
        and patch.center == site.sky(tx.now).position_of(object.direction())
    })

    tx.guard_rule("a report's patch is centered on its object", is_centered)

    only_expired = patches.all_old_rows(before.patches, patch => patch.until <= tx.now)
    kept_only_expired = tx.keeps_rule("a cloudy patch stays until its time is up", only_expired)
    proved require kept_only_expired

    tx.guard_rule(
      "a log has at most 20,000 entries",
      log.count_under(tx.user_id) <= 20_000,
      message: "Your log is full. Delete some entries first.",
    )

    tx.guard_rule(
      "the catalog has at most 50,000 objects",
      objects.size() <= 50_000,
      message: "The catalog is full.",
    )
  }
}
