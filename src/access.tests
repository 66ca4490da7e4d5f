import server/access_test { Customer }
import server/scenarios { anonymous }
import server/two_worlds
import ./account { signed_in }
import ./main { play }
import ./people { invited }
import ./villages
import ./crops

// This finds each export by itself, and fails if an officer can see or change what's another's, or
// use what's only for curators.
test "each route keeps users apart" with scenarios {
  set_time_limit(5m)
  access_test.run(play, set_up_users, [
    :shared("/_calls/reset/*"),
    :shared_reply("/_calls/crops/list /_calls/villages/list"),
  ])
}

// This plays a scene twice, changing only a secret, and fails if any route then sends an outsider
// something different.
test "only a curator can tell what someone's email address is" with scenarios {
  set_time_limit(5m)
  two_worlds.run(play, worlds => {
    (curator, (bo, _)) = (signed_in("curator"), invited("bo"))
    _ = worlds.secretly_either(
      owner: curator,
      outsiders: [bo, anonymous()],
      () => curator.post_call(Server.people.invite("Ann", "ann@example.com", :officer)),
      () => curator.post_call(Server.people.invite("Ann", "amy@example.com", :officer)),
    )
  })
}

// Whatever isn't listed after `except` is refused, including a route that's added later.
const only_for_curators = """
  /_calls/* except /_calls/account/* /_calls/reset/* /_calls/session /_calls/sign_out
  /_calls/crops/list /_calls/villages/list
  """

// This is called for each of two officers, on one server.
fn set_up_users(name: Str) -> Customer {
  ((officer, _), (signed_out, _)) = (invited(name), invited("old-{name}"))
  expect signed_out.post("/_calls/sign_out", "").status() == 204
  (curator, (leaver, leaver_id)) = (signed_in("curator"), invited("left-{name}", :curator))
  _ = curator.send(Server.villages.add("Village {name.size}"))
  _ = curator.send(Server.crops.add("Crop {name.size}"))
  Customer {
    people: [copy officer],
    staff: [copy curator],
    staff_only: ["/_calls/people/*"],
    refused: [(signed_out, "/_calls/account/me"), (officer, only_for_curators)],
    leavers: [(leaver, curator.new_call(Server.people.set_disabled(leaver_id, true)))],
  }
}
