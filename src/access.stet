// Who may do what. A handler calls these inside its read or its change, so a right that has been
// taken away ends at once. Routes that are only for admins also take a `Staff`. A change is
// checked by its `tx`, since that's who the store's rules are proved for.
import error
import server/http { SignedIn }
import server/saved_state { Tx }
import ./state { admin_role, Screen, State }

// A screen's key works only on routes that have these options, and nothing else works there.
pub const screens_only = http.Options { caller_kinds: ["team_key"] }

// Returns the screen that is calling, and its id.
pub fn own_screen(state: State, caller_id: Str) -> (Text, Screen) {
  state.screens.find(it => it.caller_id, caller_id) else fail error.new(401, code: "key_revoked")
}

// Marketers may look at every store, and managers at their own.
pub fn may_see_store(state: State, caller: SignedIn<Text>, store_id: Str) -> Bool {
  state.may_market(caller.id, caller.role) or state.may_manage(caller.id, caller.role, store_id)
}

pub fn require_store_visible(state: State, caller: SignedIn<Text>, store_id: Str) {
  if not state.stores.has(store_id) { fail error.not_found() }
  if not may_see_store(state, caller, store_id) { fail error.forbidden(code: "not_your_store") }
}

pub fn require_marketer(state: State, caller: SignedIn<Text>) {
  if not state.may_market(caller.id, caller.role) { fail error.forbidden(code: "not_a_marketer") }
}

pub fn require_change_by_admin(tx: Tx) {
  if tx.role < admin_role { fail error.forbidden() }
}

// A person whose role isn't below `role` isn't found.
pub fn require_person_below(state: State, tx: Tx, id: Str, role: Int) {
  member = error.found(tx.members.get(id))
  if member.role >= role or not state.people.has(id) { fail error.not_found() }
}

pub fn require_change_by_marketer(state: State, tx: Tx) {
  if not state.may_market(tx.user_id, tx.role) { fail error.forbidden(code: "not_a_marketer") }
}

pub fn require_change_by_manager(state: State, tx: Tx, store_id: Str) {
  if not state.stores.has(store_id) { fail error.not_found() }
  if not state.may_manage(tx.user_id, tx.role, store_id) {
    fail error.forbidden(code: "not_your_store")
  }
}
