// The screens in each store, and the keys that they sign in with.
import error
import json { Json }
import client/new_token { NewToken }
import server/api_keys
import server/auth
import server/http { Created, Reply, Request, Response, SignedIn, Staff }
import server/saved_state { Tx }
import server/verbs { Verbs }
import ./access
import ./paging { Listing, Wanted }
import ./state { database, Name, Screen, State }
import ./timeline { Seconds }

pub fn add_routes(edit router: http.Router<Text>) {
  router.write("POST /stores/:id/screens", create)
  router.read("GET /stores/:id/screens", list)
  router.write("POST /screens/:id/key", replace_key)
  router.write("POST /screens/:id/retire", retire)
  router.with(access.screens_only, group => { group.read("GET /screen", show_self) })
}

data NewScreen is Json { name: Name, loop_seconds: Seconds, always_on: Bool = false }

data ScreenView is Json {
  id: Text,
  store: Text,
  name: Text,
  loop_seconds: Int,
  always_on: Bool,
  retired_at: Moment?,
}

fn view(id: Str, screen: Screen) -> ScreenView {
  Screen { store, name, loop_seconds, always_on, retired_at, .. } = screen
  ScreenView { id, store, name, loop_seconds, always_on, retired_at }
}

// Makes `token` the screen's only key, and returns the id that its requests will have.
fn issue_key(edit tx: Tx, admin: Staff<Text>, screen_id: Str, token: NewToken) -> Text {
  api_keys.revoke_team_keys(edit tx, screen_id)
  key = api_keys.add(
    edit tx,
    http.caller_of_staff(admin),
    "screen",
    token,
    rights: :team(screen_id),
  )
  "key:{key.id}"
}

pub fn require_in_service(screen: Screen) {
  if screen.retired_at is not none {
    fail error.conflict("the screen is retired", code: "retired")
  }
}

fn in_service(state: State, id: Str) -> Screen {
  screen = error.found(state.screens.get(id))
  require_in_service(screen)
  screen
}

fn create(admin: Staff<Text>, request: Request, id: Str, new: NewScreen) -> Response {
  token = auth.new_token()
  database.write(request, admin, (state, tx) => {
    access.require_change_by_admin(tx)
    if not state.stores.has(id) { fail error.not_found() }
    screen_id = tx.new_id()
    screen = Screen {
      store: id,
      name: new.name,
      loop_seconds: new.loop_seconds,
      caller_id: issue_key(edit tx, admin, screen_id, token),
      added_at: tx.now,
      always_on: new.always_on,
    }

    state.screens.insert(screen_id, screen)
    Created(view(screen_id, screen)).respond().with_token("key", token)
  })
}

fn list(caller: SignedIn<Text>, request: Request, id: Str, wanted: Wanted) -> Listing<ScreenView> {
  database.read(request, state => {
    access.require_store_visible(state, caller, id)
    screens = state.screens.all_with_key(it => it.store, id)
    paging.listing(
      screens.page(wanted.from, wanted.limit, (screen_id, screen) => view(screen_id, screen))
    )
  })
}

fn replace_key(admin: Staff<Text>, request: Request, id: Str) -> Response {
  token = auth.new_token()
  database.write(request, admin, (state, tx) => {
    access.require_change_by_admin(tx)
    var screen = in_service(state, id)
    screen.caller_id = issue_key(edit tx, admin, id, token)
    state.screens.put(id, screen)
    state.downloads.remove(id)
    http.json_of(200, view(id, screen)).with_token("key", token)
  })
}

// The row stays, so that reports keep what the screen was promised and what it delivered.
fn retire(admin: Staff<Text>, request: Request, id: Str) -> Response {
  database.write(request, admin, (state, tx) => {
    access.require_change_by_admin(tx)
    var screen = in_service(state, id)
    screen.retired_at = tx.now
    api_keys.revoke_team_keys(edit tx, id)
    state.screens.put(id, screen)
    http.json_of(200, view(id, screen))
  })
}

fn show_self(caller: SignedIn<Text>, request: Request) -> ScreenView {
  database.read(request, state => {
    (id, screen) = access.own_screen(state, caller.id)
    view(id, screen)
  })
}
