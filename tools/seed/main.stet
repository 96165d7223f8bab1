// Fills a new DATA folder with buyers for test/full_lists.py, which would take hours over HTTP.
// Each line of standard input has the order codes that one buyer saved under edition 1.
import io
import server/members
import server/private_rows { Private }
import server/rules
import server/saved_state
import server/store
import /share/rows { Combination }
import /src/state { Label, SavedZipper, Shortlist }

// The server's State would only let a list's owner write it. The server adds its other tables.
type Lists { shortlists: store.Table<Text, Private<Shortlist>> = store.Table() }

Lists is store.Tables

Lists is saved_state.Stored {
  keeps_members = true

  fn rules(_before: Lists, _after: Lists, edit _tx: saved_state.Tx) {}
}

const database = saved_state.Database<Lists>.new()

// No label takes more bytes than this.
const label: Label = "🧵".repeat(60)

fn shortlist_of(line: Str) -> Shortlist {
  zippers = line.words().list().map(order_code => SavedZipper {
    combination: Combination.parse(order_code) else panic("that isn't an order code"),
    edition: 1,
    label,
  })

  Shortlist { zippers }
}

fn main() {
  lines = io.read_stdin().utf8_lossy().lines().map(line => Text(line))
  with saved_state.Store = database.open(state.store_options) {
    for first in 0..lines.size by 500 {
      database.change(rules.no_caller(), (db, tx) => {
        for at in first..min(first + 500, lines.size) {
          email = "buyer{at}@example.com"
          id = members.add_account(edit tx, email, members.no_password(), database).id
          db.shortlists.insert(id, Private(id, shortlist_of(lines[at])))
        }
      })
    }
  }
}
