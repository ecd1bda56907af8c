// The chain's shops. A store's time zone says what "local" means for its screens.
import json { Json }
import server/http { Created, Reply, Request, Response, SignedIn, Staff }
import server/verbs { Verbs }
import ./access
import ./paging { Listing, Wanted }
import ./state { database, Name, Store, ZoneName }

pub fn add_routes(edit router: http.Router<Text>) {
  router.write("POST /stores", create)
  router.read("GET /stores", list)
}

data NewStore is Json { name: Name, time_zone: ZoneName }
data StoreView is Json { id: Text, name: Text, time_zone: Text }

fn view(id: Str, store: Store) -> StoreView {
  StoreView { id, name: store.name, time_zone: store.time_zone }
}

fn create(admin: Staff<Text>, request: Request, new: NewStore) -> Response {
  database.write(request, admin, (state, tx) => {
    access.require_change_by_admin(tx)
    id = tx.new_id()
    store = Store { name: new.name, time_zone: new.time_zone }
    state.stores.insert(id, store)
    Created(view(id, store)).respond()
  })
}

fn list(caller: SignedIn<Text>, request: Request, wanted: Wanted) -> Listing<StoreView> {
  database.read(request, state => {
    paging.listing(state.stores.all().page(wanted.from, wanted.limit, (id, store) => {
      if access.may_see_store(state, caller, id) { view(id, store) } else { none }
    }))
  })
}
