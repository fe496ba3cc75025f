// Who may see what. The catalog and the sites are for every member, but a member's own rows can
// only be read through these functions.

import server/http
import server/private_rows { Private, Reader }
import server/saved_state { Tx }
import ./observer { Entry, Setup }
import ./state { State }

// Who is asking. The field is private, so that handlers can't read a row themselves.
pub check Viewer { reader: Reader }

pub fn viewer_for(caller: http.SignedIn<Text>) -> Viewer {
  claim result.reader.owner == caller.id

  Viewer { reader: private_rows.read_as(caller.id) }
}

// Who a change is for, which a handler can't set.
pub fn writer_for(tx: Tx) -> Viewer {
  claim result.reader.owner == tx.user_id

  Viewer { reader: private_rows.read_as(tx.user_id) }
}

// Returns none if she hasn't saved one.
pub fn Viewer.setup(self, state: State) -> Setup? {
  stored = try state.setups.get(@reader.owner)
  stored.read(@reader)
}

// Returns none if the entry is someone else's.
pub fn Viewer.entry(self, stored: Private<Entry>) -> Entry? {
  claim if result is not none { stored.owner == @reader.owner }

  stored.read(@reader)
}

pub fn Viewer.log(self, state: State) -> List<Entry> {
  claim every entry: Entry { result.has(entry) == @has_logged(state, entry) }

  rows = state.log.all().under(@reader.owner).to_list()
  prove every (key, stored) in rows { key.0 == @reader.owner and state.log.row(key) == stored }
  rows.filter_map(((_, stored)) => @entry(stored))
}

pub spec fn Viewer.has_logged(self, state: State, entry: Entry) -> Bool {
  any key: (Text, Text) {
    key.0 == @reader.owner and state.log.row(key) is some(stored) and @entry(stored) == entry
  }
}
