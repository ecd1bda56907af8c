// Advertisers, whose categories say who their rivals are.
import error
import json { Json }
import server/http { Created, Reply, Request, Response, SignedIn }
import server/verbs { Verbs }
import ./access
import ./paging { Listing, Wanted }
import ./state { Advertiser, Categories, database, Name }

pub fn add_routes(edit router: http.Router<Text>) {
  router.write("POST /advertisers", create)
  router.read("GET /advertisers", list)
  router.write("PUT /advertisers/:id", replace_one)
}

data NewAdvertiser is Json { name: Name, categories: Categories }
data AdvertiserView is Json { id: Text, name: Text, categories: Categories }

fn view(id: Str, advertiser: Advertiser) -> AdvertiserView {
  AdvertiserView { id, name: advertiser.name, categories: advertiser.categories }
}

fn create(caller: SignedIn<Text>, request: Request, new: NewAdvertiser) -> Response {
  database.write(request, caller, (state, tx) => {
    access.require_change_by_marketer(state, tx)
    id = tx.new_id()
    advertiser = Advertiser { name: new.name, categories: new.categories }
    state.advertisers.insert(id, advertiser)
    Created(view(id, advertiser)).respond()
  })
}

fn list(caller: SignedIn<Text>, request: Request, wanted: Wanted) -> Listing<AdvertiserView> {
  database.read(request, state => {
    access.require_marketer(state, caller)
    paging.listing(
      state.advertisers.all().page(wanted.from, wanted.limit, (id, row) => view(id, row))
    )
  })
}

fn replace_one(caller: SignedIn<Text>, request: Request, id: Str, new: NewAdvertiser) -> Response {
  database.write(request, caller, (state, tx) => {
    access.require_change_by_marketer(state, tx)
    if not state.advertisers.has(id) { fail error.not_found() }
    advertiser = Advertiser { name: new.name, categories: new.categories }
    state.advertisers.put(id, advertiser)
    http.json_of(200, view(id, advertiser))
  })
}
