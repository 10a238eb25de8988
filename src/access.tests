import server/access_test { Customer }
import server/scenarios { wait }
import ../share/letters { Original }
import ./account { joined }
import ./main { play }
import ./parties { Party, hall_of, party_of, seat_guest }
import ./games
import ./seating
import ./courts

with scenarios

// This fails if a user can see or change what's another's. It finds each export by itself.
test "each route keeps users apart" {
  set_time_limit(5m)
  access_test.run(play, set_up_users, [
    :shared("/_calls/account/join"),

    // These work for whoever has a court's code. seating.tests checks how little they give.
    :shared("/_calls/seating/visit /_calls/seating/knock /_calls/seating/leave"),
  ])
}

// This is called for each of two users, on one server.
fn set_up_users(name: Str) -> Customer {
  Party { code, people } = party_of([name, "{name}-2", "{name}-3", "{name}-4"])
  for guest in ["a", "b"] { joined("{name}-{guest}").send(Server.seating.knock(code)) }
  people[0].send(Server.seating.dismiss(code, hall_of(people[0], code).door[0].id))
  in_play = people[0].send(Server.courts.open("{name}'s other court"))
  for guest in people[1..] { seat_guest(people[0], in_play, guest) }
  _ = people[0].send(Server.games.begin(in_play))
  people[0].send(Server.games.make_move(in_play, 1, 0, :seal(Original { gate: :rose, wax: 2 })))
  people[0].send(Server.games.ring_bell(in_play, 1, 0))
  wait(1m)

  signed_out = joined("old-{name}")
  expect signed_out.post("/_calls/sign_out", "").status() == 204
  Customer { people, refused: [(signed_out, "/_calls/account/my_name")] }
}
