// An admin gives accounts to marketers and store managers, and says what each may do. They can
// also remove the admins who were added before them.
import error
import json { Json }
import server/http { Created, Reply, Request, Response, Staff }
import server/members { Member }
import server/saved_state { Draft }
import server/verbs { Verbs }
import ./access
import ./paging { Listing, Wanted }
import ./state { admin_role, database, Rights, State }

pub fn add_routes(edit router: http.Router<Text>) {
  router.with(members.slow, group => { group.write("POST /people", create) })
  router.read("GET /people", list)
  router.write("PUT /people/:id/rights", set_rights)
  router.write("DELETE /people/:id", remove)
}

// Adds the admin that the settings name, unless that name has been used before.
pub fn add_admin_from_env() {
  highest = database.members().list().items.map(member => member.role).max() else 0
  role = max(highest + 1, admin_role)
  members.add_admin_from_env_with(
    "ADMIN_NAME",
    "ADMIN_PASSWORD",
    database,
    role,
    (Draft { state, tx }, _) => {
      access.require_change_by_admin(tx)

      // The earlier admins can now be removed, so they join the people who are listed.
      for member in tx.members.list().items {
        if admin_role <= member.role < role {
          state.people.put(member.id, Rights { is_marketer: false, manages: [] })
        }
      }
    },
  )
}

data NewRights is Json { is_marketer: Bool = false, manages: List<Text> = [] }
data NewPerson is Json { name: Text, password: Text, rights: NewRights }
data PersonView is Json { id: Text, name: Text, rights: NewRights, is_admin: Bool? }

fn view(member: Member, rights: Rights) -> PersonView {
  PersonView {
    id: member.id,
    name: member.name,
    rights: NewRights { is_marketer: rights.is_marketer, manages: rights.manages },
    is_admin: if member.role >= admin_role { true } else { none },
  }
}

fn checked(state: State, new: NewRights) -> Rights {
  error.check(new.manages.all(id => state.stores.has(id)), "no such store", code: "unknown_store")
  Rights { is_marketer: new.is_marketer, manages: new.manages }
}

fn create(admin: Staff<Text>, request: Request, new: NewPerson) -> Response {
  password = members.hash_password(new.password, database)
  database.write(request, admin, (state, tx) => {
    access.require_change_by_admin(tx)
    rights = checked(state, new.rights)
    member = members.add_account(edit tx, new.name, password, database)
    state.people.insert(member.id, rights)
    Created(view(member.to_member(), rights)).respond()
  })
}

fn list(admin: Staff<Text>, request: Request, wanted: Wanted) -> Listing<PersonView> {
  accounts = database.members()
  database.read(request, state => {
    paging.listing(state.people.all().page(wanted.from, wanted.limit, (id, rights) => {
      member = try accounts.get(id)
      if member.role < admin.role { view(member, rights) } else { none }
    }))
  })
}

fn set_rights(admin: Staff<Text>, request: Request, id: Str, new: NewRights) -> Response {
  database.write(request, admin, (state, tx) => {
    access.require_change_by_admin(tx)
    access.require_person_below(state, tx, id, admin_role)
    state.people.put(id, checked(state, new))
    tx.withhold_stored_responses(id)
    http.empty(204)
  })
}

fn remove(admin: Staff<Text>, request: Request, id: Str) -> Response {
  database.write(request, admin, (state, tx) => {
    access.require_change_by_admin(tx)
    access.require_person_below(state, tx, id, tx.role)
    members.remove_account(edit tx, id, members.as_staff(admin), database)
    state.people.remove(id)
    http.empty(204)
  })
}
