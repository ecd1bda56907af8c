// Setting and reading a store's opening hours. Earlier hours are kept, since promises and late
// reports are worked out from them.
import json { Json }
import time { Date }
import server/http { Request, Response, SignedIn }
import server/verbs { Verbs }
import ./access
import ./opening { DayHours, HoursChange, OpeningHours, Week }
import ./state { database }

pub fn add_routes(edit router: http.Router<Text>) {
  router.read("GET /stores/:id/hours", show)

  // A year of dates with 24 windows each is about 300 KB.
  router.with(http.Options { max_body: 1 << 20 }, group => {
    group.write("PUT /stores/:id/hours", set)
  })
}

data DateHours { day: Date, hours: DayHours }

type Dates = List<DateHours>
  where it.size <= 366 and Set.of(it.map(each => each.day)).size == it.size,
    "can have at most 366 dates, and no day twice"

data NewHours is Json { week: Week, dates: Dates = [] }
data HoursView is Json { week: Week, dates: List<DateHours>, since: Moment? }

fn view(saved: OpeningHours, since: Moment?) -> HoursView {
  dates = saved.dates.map((day, hours) => DateHours { day, hours })
  HoursView { week: saved.week, dates: dates.sorted_by(each => each.day), since }
}

fn set(caller: SignedIn<Text>, request: Request, id: Str, new: NewHours) -> Response {
  dates = Map.of(new.dates, each => (each.day, each.hours))
  hours = Frozen.of(OpeningHours { week: new.week, dates })
  database.write(request, caller, (state, tx) => {
    access.require_change_by_manager(state, tx, id)
    state.hours.insert((id, state.hours.count_under(id)), HoursChange { since: tx.now, hours })
    http.json_of(200, view(hours.value, tx.now))
  })
}

fn show(caller: SignedIn<Text>, request: Request, id: Str) -> HoursView {
  database.read(request, state => {
    access.require_store_visible(state, caller, id)
    match state.hours.get((id, state.hours.count_under(id) - 1)) {
      some(latest) => view(latest.hours.value, latest.since)
      none => view(opening.always_open(), none)
    }
  })
}
