// What a formal vote's page shows about reminders.
import test_tabs
import time
import server/scenarios { checkpoint, start, wait }
import ./main { play }
import ./reminders { nobody, too_soon }
import ./helpers/club { friday_noon, the_roll, under_way }
import ./helpers/inbox { mailed_to }
import ./helpers/polling { a_b_or_c, open_poll, rescheduling, vote }
import ./helpers/tabs { chairs_tab }

with scenarios

const monday_at_ten = time.parse("2027-03-01T10:00:00Z") else panic("that's a time")

test "only a chair has the button and the figure, which stays after closing" with test_tabs {
  is_counted = each(false, true)
  play(() => {
    (club, id) = under_way(Clock.now() + 5m)
    club.cast(id, ["A", "B"])
    (office, home) = (club.chair.open_tab("/polls/{id}"), club.ann.open_tab("/polls/{id}"))
    expect not office.screen().contains("Reminded")
    office.click("Send a reminder")
    wait(2s)
    expect office.is_visible("Reminded 4 people on Mar 1, 2027, 9:00 AM")
    expect not office.screen().contains("left the club")
    expect not home.screen().lower_ascii().contains("remind")

    if is_counted { club.cast(id, ["A", "B", "A", "A"]) }
    wait(5m)
    expect office.is_visible(if is_counted { "The winner" } else { "Undecided" })
    expect office.is_visible("Reminded 4 people on Mar 1, 2027, 9:00 AM")
    expect not office.is_visible("Send a reminder") and not office.screen().contains("The next")
    expect not home.screen().lower_ascii().contains("remind")
  })
}

test "an ordinary poll has no button" with test_tabs {
  play(() => {
    (club, _) = under_way()
    office = club.chair.open_tab("/polls/{open_poll(club.chair, a_b_or_c(), friday_noon)}")
    expect office.is_visible("For the chair") and not office.is_visible("Send a reminder")
  })
}

test "any chair has to wait 24 hours, even after moving the closing time" with test_tabs {
  set_time_limit(5m)
  play(() => {
    (club, id) = under_way()
    wait(monday_at_ten - Clock.now())
    first = checkpoint()
    club.chair.send(Server.reminders.send(id))
    _ = mailed_to(first)
    club.cast(id, ["A"])
    club.manage("ann", :make_chair)
    club.ann.send(rescheduling(club.ann, id, friday_noon + 24h))

    wait(monday_at_ten + 24h - 1m - Clock.now())
    (hers, second) = (club.ann.open_tab("/polls/{id}"), checkpoint())
    hers.click("Send a reminder")
    expect hers.is_visible(too_soon)
    expect hers.is_visible("Reminded 6 people on Mar 1, 2027, 10:00 AM")
    expect hers.is_visible("The next can go on or after Mar 2, 2027, 10:00 AM.")

    wait(61s)
    hers.click("Send a reminder")
    expect mailed_to(second, the_roll[1..]).contains("Closes: Saturday, March 6, 2027, 12:00 UTC")
    expect not hers.is_visible(too_soon)
    for tab in [hers, club.chair.open_tab("/polls/{id}")] {
      expect tab.is_visible("Reminded 5 people on Mar 2, 2027, 10:00 AM")
    }
  })
}

test "a chair is told if there's nobody to remind, or no mail set up" with test_tabs {
  play(() => {
    (club, id) = under_way()
    club.cast(id, ["A", "A", "B", "B", "C"])
    vote(club.eve_accepts(), id, "A")
    office = club.chair.open_tab("/polls/{id}")
    office.click("Send a reminder")
    expect office.is_visible(nobody)

    start(["MAIL_FROM="])
    office.click("Send a reminder")
    expect office.is_visible("A reminder goes by mail, and this site can't send email yet.")
    expect not office.screen().contains("Reminded")
  })
}

test "a range is explained, and times are in the chair's own zone" with test_tabs {
  play(() => {
    (club, id) = under_way()
    club.cast(id, ["A", "B"])
    club.manage("dee", :disable)
    office = chairs_tab("America/New_York", "/polls/{id}")
    office.click("Send a reminder")
    expect office.is_visible("Reminded 3 to 4 people on Mar 1, 2027, 4:00 AM")
    expect office.screen().contains("the exact number could show whether they had voted")
    expect office.is_visible("The next can go on or after Mar 2, 2027, 4:00 AM.")
  })
}
