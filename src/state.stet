// The stored data, whose rules are in state_rules.stet. Rows are kept in memory, and each change is
// synced to a log on disk before its response is sent.
part state_rules

import server/members { Member }
import server/private_rows { Private }
import server/saved_state { Tx }
import server/store
import ./access { Viewer }
import ./award { Award }
import ./catalog { Object }
import ./clouds { Patch }
import ./dimming { dimmed_at }
import ./observer { Entry, Setup }
import ./site { Site }

pub const organizer_role = 1

pub type State {
  pub objects: store.Table<Text, Object> = store.Table(),
  pub sites: store.Table<Text, Site> = store.Table(),
  pub awards: store.Table<Text, Award> = store.Table(),
  pub setups: store.Table<Text, Private<Setup>> = store.Table(),       // by member
  pub log: store.Table<(Text, Text), Private<Entry>> = store.Table(),  // by member and id
  pub patches: Patches = store.Table(),                                // by site and id
}

pub State is store.Tables

pub type Patches = store.Table<(Text, Text), Patch, store.InMemory, PatchIndexes>
pub data PatchIndexes { until: store.Index<Moment> }

pub PatchIndexes is store.Indexes<(Text, Text), Patch> {
  fn add_keys(edit self, _key: (Text, Text), patch: Patch) { @until.add(patch.until) }
}

pub const database = saved_state.Database<State>.new()

pub fn State.patches_over(self, site: Str) -> List<Patch> {
  claim every patch: Patch { result.has(patch) == @has_patch(site, patch) }

  @patches.all().under(site).to_list().map(((_, patch)) => patch)
}

pub spec fn State.has_patch(self, site: Str, patch: Patch) -> Bool {
  any key: (Text, Text) { key.0 == site and @patches.row(key) == patch }
}

// Other writers wait for this, so any past the first thousand are left for the next call.
pub fn State.remove_expired_patches(edit self, now: Moment) {
  claim every key: (Text, Text) {
    if (old @patches).row(key) is some(patch) and now < patch.until { @patches.row(key) == patch }
  }

  for key in @patches.all_by(it => it.until).through(now).limit(1_000).keys() {
    if @patches.get(key) is some(patch) and patch.until <= now { @patches.remove(key) }
  }
}

// Deletes a removed member's rows. The library calls it as that member.
pub fn State.remove_member(edit self, edit tx: Tx, _member_id: Str) {
  // A new table won't compile until it's listed here.
  State { objects: _, sites: _, awards: _, setups: _, log: _, patches: _ } = self
  @setups.remove(tx.user_id)
  _ = @log.remove_range(:under(tx.user_id))
}
