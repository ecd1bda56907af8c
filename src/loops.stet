// A screen polls for its next loop. Each is composed afresh from what's saved now, so a stopped
// campaign, a deleted file or a new rivalry takes effect at the next poll. A poll saves nothing.
import error
import json { Json }
import server/http { Request, SignedIn }
import server/verbs { Verbs }
import ./access
import ./lineup { Preceding }
import ./screens
import ./state { database, Screen, State }
import ./timeline { Slot }

pub fn add_routes(edit router: http.Router<Text>) {
  router.with(access.screens_only, group => { group.read("GET /screen/loop", poll) })
  router.read("GET /screens/:id/loop", preview)
}

type Kind = campaign | notice | filler

// A screen shows filler in place of a slot that would end after its `until`.
data SlotView {
  kind: Kind,
  seconds: Int,
  id: Text? = none,
  advertiser: Text? = none,
  text: Text? = none,
  sha256: Text? = none,
  until: Moment? = none,
}

data LoopView is Json { composed_at: Moment, loop_seconds: Int, slots: List<SlotView> }

fn slot_view(slot: Slot, composed_at: Moment) -> SlotView {
  item = slot.item else return SlotView { kind: :filler, seconds: slot.seconds }
  (seconds, sha256, until) = (slot.seconds, item.file, composed_at + 1s * item.lasts)
  match item.source {
    :campaign(id) => SlotView {
      kind: :campaign,
      seconds,
      id,
      advertiser: item.brand?.id,
      sha256,
      until,
    }
    :notice(id, text) => SlotView { kind: :notice, seconds, id, text, sha256, until }
  }
}

// `after` is the id of the campaign that will be on the screen just before the new loop, or "none".
data Handover is http.Query { after: Text? = none }

fn Handover.preceding(self, state: State) -> Preceding {
  id = @after else return :unknown
  if id == "none" { return :no_campaign }
  error.check(state.campaigns.has(id), "`after` isn't a campaign", code: "unknown_campaign")
  :campaign(id)
}

fn loop_view(state: State, id: Str, screen: Screen, now: Moment, handover: Handover) -> LoopView {
  composed_at = now.round_down(1s)
  slots = lineup.next_loop(state, id, screen, composed_at, handover.preceding(state))
  LoopView {
    composed_at,
    loop_seconds: screen.loop_seconds,
    slots: slots.map(slot => slot_view(slot, composed_at)),
  }
}

fn poll(caller: SignedIn<Text>, request: Request, handover: Handover) -> LoopView {
  now = Clock.now()
  database.read(request, state => {
    (id, screen) = access.own_screen(state, caller)
    loop_view(state, id, screen, now, handover)
  })
}

// Shows a person what the screen would be sent.
fn preview(caller: SignedIn<Text>, request: Request, id: Str, handover: Handover) -> LoopView {
  now = Clock.now()
  database.read(request, state => {
    screen = error.found(state.screens.get(id))
    access.require_store_visible(state, caller, screen.store)
    screens.require_in_service(screen)
    loop_view(state, id, screen, now, handover)
  })
}
