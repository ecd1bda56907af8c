// Local notices, which a store's managers put on all of its screens.
import error
import json { Json }
import server/http { Created, Reply, Request, Response, SignedIn }
import server/verbs { Verbs }
import ./access
import ./media { File }
import ./paging { Listing, Wanted }
import ./schedule { Schedule }
import ./state { database, Notice, NoticeText }
import ./timeline { Seconds }

// Each poll looks at all of a store's notices.
const max_per_store = 200

pub fn add_routes(edit router: http.Router<Text>) {
  router.write("POST /stores/:id/notices", create)
  router.read("GET /stores/:id/notices", list)
  router.write("DELETE /stores/:id/notices/:notice_id", remove)
}

data NewNotice is Json {
  text: NoticeText,
  file: File? = none,
  seconds: Seconds,
  schedule: Schedule,
}

data NoticeView is Json { id: Text, notice: Notice }

fn create(caller: SignedIn<Text>, request: Request, id: Str, new: NewNotice) -> Response {
  database.write(request, caller, (state, tx) => {
    access.require_change_by_manager(state, tx, id)
    if state.notices.count_under(id) >= max_per_store {
      fail error.conflict("delete some old notices first", code: "too_many_notices")
    }

    notice_id = tx.new_id()
    notice = Notice { text: new.text, file: new.file, seconds: new.seconds, schedule: new.schedule }
    state.notices.insert((id, notice_id), notice)
    Created(NoticeView { id: notice_id, notice }).respond()
  })
}

fn list(caller: SignedIn<Text>, request: Request, id: Str, wanted: Wanted) -> Listing<NoticeView> {
  database.read(request, state => {
    access.require_store_visible(state, caller, id)
    notices = state.notices.all().under(id)
    paging.listing(notices.page(wanted.from, wanted.limit, ((_, notice_id), notice) => {
      NoticeView { id: notice_id, notice }
    }))
  })
}

fn remove(caller: SignedIn<Text>, request: Request, id: Str, notice_id: Str) -> Response {
  database.write(request, caller, (state, tx) => {
    access.require_change_by_manager(state, tx, id)
    if not state.notices.has((id, notice_id)) { fail error.not_found() }
    state.notices.remove((id, notice_id))
    http.empty(204)
  })
}
