import tasks
import server/scenarios { hour, Reply, wait }
import ./scenes {
  add_advertiser, add_screen, add_store, Booking, log_in, new_shop, object, play, receipts,
  report_of, report_plays, wait_until, with_server,
}

fn refused_field(reply: Reply) -> Text {
  expect reply.status() == 400
  reply.text_at("field")
}

test "no second is counted twice, even for two campaigns" with scenarios {
  with_server(() => {
    admin = log_in("admin")
    (_, screen) = add_screen(add_store("UTC"), 60)
    booking = Booking { advertiser: add_advertiser(admin, "cola") }
    (a, b) = (booking.book(admin), booking.book(admin))
    wait(2 * hour)

    unsorted = [play(a, "10:01:00", 15), play(a, "10:00:00", 15), play(b, "10:00:10", 15)]
    expect receipts(report_plays(screen, unsorted))
      == [("counted", 15), ("counted", 15), ("counted", 10)]
    expect receipts(report_plays(screen, unsorted + [play(b, "10:01:15", 4)]))
      == [("already_reported", 0), ("already_reported", 0), ("already_reported", 0), ("counted", 4)]
  })
}

test "only time that was booked counts, and a bad play doesn't spoil the rest" with scenarios {
  with_server(() => {
    admin = log_in("admin")
    (_, screen) = add_screen(add_store("Europe/Paris"), 60)
    booking = Booking { advertiser: add_advertiser(admin, "cola"), until: "11:30" }
    id = booking.book(admin)
    elsewhere = Booking { ..booking, store: add_store("Europe/Paris") }.book(admin)
    wait(2 * hour)

    for (sent, outcome, seconds) in [
      (play(id, "08:00:00", 15), "off_schedule", 0),  // It wasn't booked yet.
      (play(id, "23:00:00", 15), "in_future", 0),
      (play(id, "10:00:00", 16), "longer_than_clip", 0),
      (play("nothing", "10:00:00", 15), "unknown_campaign", 0),
      (play(elsewhere, "10:00:00", 15), "off_schedule", 0),
      (play(id, "10:40:00", 15), "off_schedule", 0),
      (play(id, "10:29:55", 15), "counted", 5),
    ] {
      expect receipts(report_plays(screen, [sent])) == [(outcome, seconds)]
    }
  })
}

test "a report has up to 1,000 plays" with scenarios {
  with_server(() => {
    shop = new_shop(none)
    wait(2 * hour)
    whole = play(shop.a, "10:00:00", 15)
    expect refused_field(report_plays(shop.screen, List.filled(1_001, whole))) == "plays"
    expect report_of(shop.a).delivered == 0

    reply = report_plays(shop.screen, List.filled(1_000, whole))
    expect reply.status() == 200
    expect receipts(reply)[0] == ("counted", 15)
    expect receipts(reply)[1..] == List.filled(999, (Text("already_reported"), 0))
    expect report_of(shop.a).delivered == 15
  })
}

test "one play of no seconds, or of a fraction, gets its whole report refused" with scenarios {
  with_server(() => {
    shop = new_shop(none)
    wait(2 * hour)
    seconds = each("0", "14.5")
    odd = object("'campaign':'{shop.a}','started_at':'2027-03-01T10:01:00Z','seconds':{seconds}")
    reply = report_plays(shop.screen, [play(shop.a, "10:00:00", 15), odd])
    expect refused_field(reply) == "plays[1].seconds"
    expect report_of(shop.a).delivered == 0
  })
}

test "when a report is sent three times at once, one counts" with scenarios {
  with_server(() => {
    admin = log_in("admin")
    (_, screen) = add_screen(add_store("UTC"), 60)
    id = Booking { advertiser: add_advertiser(admin, "cola") }.book(admin)
    wait(2 * hour)

    replies = simulate(only: [], () => tasks.map_index(3, _ => report_plays(screen, [
      play(id, "10:00:00", 15),
    ])))
    expect replies.map(receipts).sorted()
      == [[("already_reported", 0)], [("already_reported", 0)], [("counted", 15)]]
  })
}

type Which = Int where 0 <= it <= 1
type Start = Int where 0 <= it <= 150
type Played = Int where 1 <= it <= 15
data Drawn { campaign: Which, start: Start, seconds: Played }
type Batch = List<Drawn> where it.size <= 6

// Seconds are counted from 10:00. The screen is added at 30, and the second campaign's hours end
// at 120.
test "however reports overlap or repeat, each second is delivered once at most" (
  batches: [Batch; 4],
) with scenarios {
  with_server(() => {
    (admin, store) = (log_in("admin"), add_store("UTC"))
    booking = Booking { advertiser: add_advertiser(admin, "cola") }
    ids = [booking.book(admin), Booking { ..booking, until: "10:02" }.book(admin)]
    wait_until("10:00:30")
    (_, screen) = add_screen(store, 60)
    wait_until("10:05:00")

    var owners = Map<Int, Which>(), reached = 0
    for batch in batches[..] + batches {
      sent = batch.map(each => {
        at = "10:{(each.start / 60).zero_pad(2)}:{(each.start % 60).zero_pad(2)}"
        play(ids[each.campaign], at, each.seconds)
      })

      expect report_plays(screen, sent).status() == 200
      for each in batch.sorted_by(each => each.start) {
        end = each.start + each.seconds
        for second in max(each.start, max(reached, 30))..end {
          if each.campaign == 1 and second >= 120 { continue }
          expect not owners.has(second)
          owners[second] = each.campaign
          reached = end
        }
      }

      for number, id in ids {
        expect report_of(id, admin).delivered == owners.count((_, owner) => owner == number)
      }
    }
  })
}
