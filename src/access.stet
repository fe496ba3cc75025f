// Who may see what. The catalog and the sites are for every member, but a member's own rows can
// only be read through these functions.

import server/http
import server/private_rows { Private, Reader }
import server/saved_state { Tx }
import ./observer { Entry, Setup }
import ./state { State }

// Who is asking. The field is private, so that handlers can't read a row themselves.
pub check Viewer { reader: Reader }

pub fn viewer_for(caller: http.SignedIn<Text>) -> Viewer {
  claim result.reader.owner == caller.id

  Viewer { reader: private_rows.read_as(caller.id) }
}

// Who a change is for, which a handler can't set.
pub fn writer_for(tx: Tx) -> Viewer {
  claim result.reader.owner == tx.user_id

  Viewer { reader: private_rows.read_as(tx.user_id) }
}

// Returns none if she hasn't saved one.
pub fn Viewer.setup(self, state: State) -> Setup? {
  claim (result is not none)
    == (state.setups.row(@reader.owner) is some(row) and row.owner == @reader.owner)

  stored = try state.setups.get(@reader.owner)
  stored.read(@reader)
}

// Returns none if the entry is someone else's.
pub fn Viewer.entry(self, stored: Private<Entry>) -> Entry? {
  claim (result is not none) == (stored.owner == @reader.owner)

  stored.read(@reader)
}

pub fn Viewer.log(self, state: State) -> List<Entry> {
  claim every entry: Entry { result.has(entry) == @has_logged(state, entry) }
  claim identical(result, @open(@log_rows(state)))

  @open(@log_rows(state))
}

type LogRow = ((Text, Text), Private<Entry>)

fn Viewer.open(self, rows: [LogRow]) -> List<Entry> {
  rows.filter_map(((_, stored)) => @entry(stored))
}

fn Viewer.log_rows(self, state: State) -> List<LogRow> {
  claim result.strictly_sorted((a, b) => a.0 < b.0)
  claim every (key, stored) in result {
    key.0 == @reader.owner and identical(state.log.row(key), some(stored))
  }

  claim every key: (Text, Text) {
    if key.0 == @reader.owner and state.log.row(key) is some(stored) {
      any row in result { identical(row, (key, stored)) }
    }
  }

  state.log.all().under(@reader.owner).to_list()
}

// Her own rows are the same in both states. Anyone else's may differ in any way.
pub spec fn Viewer.has_same_rows(self, a: State, b: State) -> Bool {
  identical(a.setups.row(@reader.owner), b.setups.row(@reader.owner)) and every key: (Text, Text) {
    if key.0 == @reader.owner { identical(a.log.row(key), b.log.row(key)) }
  }
}

pub proof fn she_reads_only_her_rows(viewer: Viewer, a: State, b: State) {
  require viewer.has_same_rows(a, b)
  claim identical(viewer.setup(a), viewer.setup(b))
  claim identical(viewer.log(a), viewer.log(b))

  same_members_sorted(viewer.log_rows(a), viewer.log_rows(b), (x, y) => x.0 < y.0)
}

pub spec fn Viewer.has_logged(self, state: State, entry: Entry) -> Bool {
  any key: (Text, Text) {
    key.0 == @reader.owner and state.log.row(key) is some(stored) and @entry(stored) == entry
  }
}
