import server/access_test { Customer }
import server/scenarios { anonymous }
import server/two_worlds
import ../share/paper { paper_of }
import ./account { joined, signed_in }
import ./chairing { open_poll }
import ./drafts { add_draft, outing }
import ./main { play }
import ./people { invited }
import ./voting { vote }

// This fails if someone can use what's only for chairs, or see or change what's another's. It finds
// each export by itself.
test "each route keeps users apart" with scenarios {
  set_time_limit(5m)
  access_test.run(play, set_up_users, [
    :shared("/_calls/account/join"),
    :shared("/_calls/reset/*"),
    :shared("/_calls/polls/*"),
    :shared_input("/_calls/voting/*", "poll_id"),
  ])
}

// This plays a scene twice, changing only a secret, and fails if any route then sends an outsider
// something different.
test "only a chair can tell what a member's email address is" with scenarios {
  set_time_limit(5m)
  two_worlds.run(play, worlds => {
    (chair, (bo, _)) = (signed_in("chair"), invited("bo"))
    _ = worlds.secretly_either(
      owner: chair,
      outsiders: [bo, anonymous()],
      () => chair.post_call(Server.people.invite("Ann", "ann@example.com", :member)),
      () => chair.post_call(Server.people.invite("Ann", "amy@example.com", :member)),
    )
  })
}

// This is called for each of two members, on one server.
fn set_up_users(name: Str) -> Customer {
  (chair, newcomer, signed_out) = (signed_in("chair"), joined("new-{name}"), joined("old-{name}"))
  expect signed_out.post("/_calls/sign_out", "").status() == 204
  ((member, _), (leaver, leaver_id)) = (invited(name), invited("left-{name}", :chair))
  _ = add_draft(chair, paper_of("A draft about {name}", ["Yes", "No"]))
  vote(member, open_poll(chair, outing(), Clock.now() + 240h), "B A")
  Customer {
    people: [member],
    staff: [copy chair],
    staff_only: ["/_calls/people/*", "/_calls/drafts/*", "/_calls/chairing/*"],
    refused: [(signed_out, "/_calls/account/me"), (newcomer, only_for_members)],
    leavers: [(leaver, chair.new_call(Server.people.set_disabled(leaver_id, true)))],
  }
}

// What a newcomer may use follows `except`, so that a route that's added later is refused too.
const only_for_members =
  "/_calls/* except /_calls/account/* /_calls/reset/* /_calls/session /_calls/sign_out"
