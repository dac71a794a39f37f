// Removes the saved rows whose time is up. A stay, an invitation or a visit is over on time whether
// or not its row is still there. Removing it makes that final, even if the clock is later set back.
import server/store

pub fn remove_where<K: store.SavedKey, V: Copy + Owned + Equal, By: store.Indexes<K, V>>(
  edit table: store.Table<K, V, store.InMemory, By>,
  has_ended: pure fn(V) -> Bool,
) {
  claim every key: K {
    if (old table).row(key) is some(row) and not has_ended(row) {
      table.row(key) == row
    } else {
      table.row(key) is none
    }
  }

  // Every row was tested. A caller's proof needs that if its test could panic, as an index can.
  claim every key: K {
    if (old table).row(key) is some(row) { run_test(has_ended, row) returns _ }
  }

  // This runs every second, so it doesn't make a list of all the rows.
  var ended = List<K>()
  for entry in table.all() {
    invariant every key in ended { table.row(key) is some(row) and has_ended(row) }
    invariant every key: K {
      if table.row(key) is some(row) and has_ended(row) {
        ended.has(key) or _rest.rows_left().has(key)
      }
    }

    invariant every key: K {
      if table.row(key) is some(row) {
        _rest.rows_left().has(key) or run_test(has_ended, row) returns _
      }
    }

    if run_test(has_ended, entry.value()) { ended.push(entry.key()) }
  }

  for key in ended {
    invariant every other: K {
      table.row(other) == (old table).row(other) or (table.row(other) is none and ended.has(other))
    }

    table.remove(key)
  }
}

// A claim can say that a named function returns, but can't say that of a parameter.
fn run_test<V>(has_ended: pure fn(V) -> Bool, row: V) -> Bool { has_ended(row) }
