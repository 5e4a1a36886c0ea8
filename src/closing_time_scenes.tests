// A chair sets a closing time in their own time zone, even on a night when the clocks change.
import test_tabs { BrowserTab }
import time
import server/scenarios { checkpoint, wait }
import ./main { play }
import ./polls
import ./helpers/accounts { signed_in }
import ./helpers/club { Club }
import ./helpers/polling { open_poll, outing, rescheduling }
import ./helpers/tabs { chairs_tab }

with scenarios

fn moment(text: Str) -> Moment { time.parse(text) else panic("that's a time") }

fn save_unchanged(tab: BrowserTab) {
  for step in ["Set closing time", "Save"] { tab.click(step) }
  expect not tab.is_visible("When should it close?")  // A refusal would leave it open.
}

test "a first closing time starts as a blank day at 20:00, and needs a time of day" with test_tabs {
  play(() => {
    chair = signed_in("chair")
    id = open_poll(chair, outing())
    tab = chairs_tab("UTC", "/polls/{id}")
    tab.click("Set closing time")
    expect tab.value("Closing day") == "" and tab.value("Closing time") == "20:00"
    tab.type("Closing day", "2027-03-05")
    tab.type("Closing time", "")
    tab.click("Save")
    expect tab.is_visible("Choose a time of day too.")
    expect chair.send(Server.polls.one(id)).closes_at is none

    tab.type("Closing time", "20:00")
    tab.click("Save")
    expect chair.send(Server.polls.one(id)).closes_at == moment("2027-03-05T20:00:00Z")
  })
}

test "saving the second 1:30 of a night doesn't move it, but typing 1:45 means the first"
    with test_tabs {
  play(() => {
    (club, closes_at) = (Club(), moment("2027-11-07T06:30:00Z"))
    (ordinary, formal) =
      (open_poll(club.chair, outing(), closes_at), club.open_vote(:ballots(4), closes_at))
    wait(5s)
    since = checkpoint()
    tab = chairs_tab("America/New_York", "/polls/{ordinary}")
    for id in [ordinary, formal] {
      tab.visit("/polls/{id}")
      save_unchanged(tab)
      expect club.shown(id).closes_at == closes_at
    }

    wait(1m)
    expect since.outgoing_calls("MAIL").is_empty()

    tab.visit("/polls/{ordinary}")
    tab.click("Set closing time")
    tab.type("Closing time", "01:45")
    tab.click("Save")
    expect club.shown(ordinary).closes_at == moment("2027-11-07T05:45:00Z")
  })
}

test "saving again after another chair's change keeps the time that they chose" with test_tabs {
  at_first = each(none, some(moment("2027-11-06T12:00:00Z")), some(moment("2027-11-07T05:30:00Z")))
  play(() => {
    (chair, theirs) = (signed_in("chair"), moment("2027-11-07T06:30:00Z"))
    id = open_poll(chair, outing(), at_first)
    tab = chairs_tab("America/New_York", "/polls/{id}")
    tab.click("Set closing time")
    chair.send(rescheduling(chair, id, theirs))
    wait(2s)
    for _ in 0..2 { tab.click("Save") }
    expect not tab.is_visible("When should it close?")
    expect chair.send(Server.polls.one(id)).closes_at == theirs
  })
}

table ClockChange   | zone: Str             | at: Str {
  back_an_hour      | "America/New_York"    | "2027-11-07T06:00:00Z"
  back_half_an_hour | "Australia/Lord_Howe" | "2027-04-03T15:00:00Z"
  back_at_midnight  | "America/Santiago"    | "2027-04-04T03:00:00Z"
  forward_an_hour   | "Europe/London"       | "2027-03-28T01:00:00Z"
  none_at_new_year  | "Asia/Kathmandu"      | "2027-12-31T18:15:00Z"
}

type Minutes = Int where -90 <= it <= 90

// The dialog doesn't show seconds, but the server takes them.
test "a closing time that's saved as it was shown never moves" (
  change: ClockChange,
  minutes: Minutes,
  has_seconds: Bool,
) with test_tabs {
  set_time_limit(5m)
  play(() => {
    closes_at = moment(change.at) + 1m * minutes + if has_seconds { 30_500ms } else { 0s }
    chair = signed_in("chair")
    id = open_poll(chair, outing(), closes_at)
    save_unchanged(chairs_tab(change.zone, "/polls/{id}"))
    expect chair.send(Server.polls.one(id)).closes_at == closes_at
  })
}
