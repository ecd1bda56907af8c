// An admin gives accounts to marketers and store managers, and says what each may do.
import error
import json { Json }
import server/http { Created, Reply, Request, Response, Staff }
import server/members
import server/verbs { Verbs }
import ./access
import ./paging { Listing, Wanted }
import ./state { database, Rights, State }

pub fn add_routes(edit router: http.Router<Text>) {
  router.with(members.slow, group => { group.write("POST /people", create) })
  router.read("GET /people", list)
  router.write("PUT /people/:id/rights", set_rights)
  router.write("DELETE /people/:id", remove)
}

data NewRights is Json { is_marketer: Bool = false, manages: List<Text> = [] }
data NewPerson is Json { name: Text, password: Text, rights: NewRights }
data PersonView is Json { id: Text, name: Text, rights: NewRights }

fn view(id: Str, name: Str, rights: Rights) -> PersonView {
  PersonView {
    id,
    name,
    rights: NewRights { is_marketer: rights.is_marketer, manages: rights.manages },
  }
}

fn checked(state: State, new: NewRights) -> Rights {
  error.check(new.manages.all(id => state.stores.has(id)), "no such store", code: "unknown_store")
  Rights { is_marketer: new.is_marketer, manages: new.manages }
}

fn create(admin: Staff<Text>, request: Request, new: NewPerson) -> Response {
  password = members.hash_password(new.password, database)
  database.write(request, admin, (state, tx) => {
    access.require_change_by_admin(tx)
    rights = checked(state, new.rights)
    member = members.add_account(edit tx, new.name, password, database)
    state.people.insert(member.id, rights)
    Created(view(member.id, member.name, rights)).respond()
  })
}

fn list(_: Staff<Text>, request: Request, wanted: Wanted) -> Listing<PersonView> {
  accounts = database.members()
  database.read(request, state => {
    paging.listing(state.people.all().page(wanted.from, wanted.limit, (id, rights) => {
      view(id, (try accounts.get(id)).name, rights)
    }))
  })
}

fn set_rights(admin: Staff<Text>, request: Request, id: Str, new: NewRights) -> Response {
  database.write(request, admin, (state, tx) => {
    access.require_change_by_admin(tx)
    if not state.people.has(id) { fail error.not_found() }
    state.people.put(id, checked(state, new))
    tx.withhold_stored_responses(id)
    http.empty(204)
  })
}

fn remove(admin: Staff<Text>, request: Request, id: Str) -> Response {
  database.write(request, admin, (state, tx) => {
    access.require_change_by_admin(tx)
    if not state.people.has(id) { fail error.not_found() }
    members.remove_account(edit tx, id, members.as_staff(admin), database)
    state.people.remove(id)
    http.empty(204)
  })
}
