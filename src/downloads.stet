// A screen asks which files to fetch ahead of time, and confirms the ones that it holds.
import json { Json }
import time { Date }
import server/http { Request, Response, SignedIn }
import server/verbs { Verbs }
import ./access
import ./media { Address, File, Sha256 }
import ./schedule { day_seconds, Schedule }
import ./state { database, State }

const days_ahead = 7

pub fn add_routes(edit router: http.Router<Text>) {
  router.with(http.Options { ..access.screens_only, max_body: 1 << 20 }, group => {
    group.read("GET /screen/files", list)
    group.write("PUT /screen/files", confirm)
  })
}

data NeededFile is Json { url: Address, sha256: Sha256, needed_on: Date }

// `unneeded` has the files that the screen holds and may delete.
data Downloads is Json { fetch: List<NeededFile>, unneeded: List<Text> }

// Returns each file that a store's screens may play in the days ahead, soonest first.
fn needed_files(state: State, store_id: Str, now: Moment) -> List<NeededFile> {
  var scheduled: List<(File, Schedule)> = state.campaigns_in(store_id, now)
    .map(((_, campaign)) => (campaign.terms.file, campaign.terms.schedule))

  for notice in state.notices.all().under(store_id).values() {
    if notice.file is some(file) { scheduled.push((file, notice.schedule)) }
  }

  local_zone = state.zone_of(store_id)
  today = local_zone.to_local(now).date
  horizon = now.seconds() + days_ahead * day_seconds
  var needed = List<NeededFile>(), seen = Set<File>()
  for (file, when) in scheduled.sorted_by(((_, when)) => when.first_day) {
    if when.airtime(local_zone, now.seconds(), horizon) == 0 or seen.has(file) { continue }
    seen.add(file)
    needed.push(NeededFile {
      url: file.url,
      sha256: file.sha256,
      needed_on: max(when.first_day, today),
    })
  }

  needed
}

fn list(caller: SignedIn<Text>, request: Request) -> Downloads {
  now = Clock.now()
  database.read(request, state => {
    (id, screen) = access.own_screen(state, caller.id)
    held = state.files_on(id)
    needed = needed_files(state, screen.store, now)
    hashes = Set<Text>.of(needed.map(file => file.sha256))
    Downloads {
      fetch: needed.filter(file => not held.has(file.sha256)),
      unneeded: held.filter(hash => not hashes.has(hash)).keys(),
    }
  })
}

// This is all that the screen holds, so a file that's left out is no longer confirmed.
data Holdings is Json { downloaded: List<Sha256> }

fn confirm(caller: SignedIn<Text>, request: Request, holdings: Holdings) -> Response {
  database.write(request, caller, (state, tx) => {
    (id, _) = access.own_screen(state, tx.user_id)
    state.downloads.put(id, Set<Text>.of(holdings.downloaded))
    http.empty(204)
  })
}
