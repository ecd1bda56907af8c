// The stored data, and the rules that every change to it has to pass. Rows are kept in memory, and
// each change is synced to disk before its response is sent.
import tzdata
import server/saved_state { Tx }
import server/store

pub const admin_role = 1

pub type Name = Text where 1 <= it.char_count() <= 200
pub type ZoneName = Text where tzdata.load(it) is not none, "must be a name such as Europe/Paris"

// One of the chain's shops.
pub data Store { name: Name, time_zone: ZoneName }

pub type State { pub stores: store.Table<Text, Store> = store.Table() }
pub State is store.Tables

pub const database = saved_state.Database<State>.new()

pub State is saved_state.Stored {
  keeps_members = true

  fn rules(before: State, after: State, edit tx: Tx) {
    State { stores } = after  // A new table won't compile until it's listed here.

    by_admin = stores.all_changes(before.stores, (_, _, _) => tx.role >= admin_role)
    tx.guard_rule("only an admin adds a store", by_admin)

    // Promised seconds are worked out from the zone, so a new zone would rewrite them.
    zone_is_fixed = stores.all_changes(before.stores, (_, was, now) => {
      was is none or was?.time_zone == now?.time_zone
    })

    tx.guard_rule("a store keeps its time zone", zone_is_fixed)
  }
}
