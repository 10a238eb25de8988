import server/access_test { Customer }
import server/scenarios { TestClient, wait }
import ../share/letters { Original }
import ./account { joined }
import ./chronicle
import ./courts
import ./games
import ./main { play }
import ./parties { Party, hall_of, party_of, seat_guest }
import ./seating

with scenarios

// This fails if a user can see or change what's another's. It finds each export by itself.
test "each route keeps users apart" {
  set_time_limit(5m)
  access_test.run(play, set_up_users, [
    :shared("/_calls/account/join"),

    // These work for whoever has a court's code. seating.tests checks how little they give.
    :shared("/_calls/seating/visit /_calls/seating/knock /_calls/seating/leave"),
  ])
}

// This is called for each of two hosts, on one server. Each gets a court in every state.
fn set_up_users(name: Str) -> Customer {
  Party { code, people } = party_of([name, "{name}-2", "{name}-3", "{name}-4"])
  for guest in ["a", "b"] { joined("{name}-{guest}").send(Server.seating.knock(code)) }
  people[0].send(Server.seating.dismiss(code, hall_of(people[0], code).door[0].id))
  finish_a_game(people[0], name)
  stall_a_game(people, name)

  signed_out = joined("old-{name}")
  expect signed_out.post("/_calls/sign_out", "").status() == 204
  Customer { people, refused: [(signed_out, "/_calls/account/my_name")] }
}

fn finish_a_game(host: TestClient, name: Str) {
  code = host.send(Server.courts.open("{name}'s old court"))
  for _ in 0..3 { host.send(Server.seating.add_automaton(code)) }
  _ = host.send(Server.games.begin(code))
  Party { code, people: [host] }.play_until(15)
  expect host.send(Server.chronicle.read(code)).games.size == 1
}

// Only the host has moved, and the bell has run out.
fn stall_a_game(people: [TestClient], name: Str) {
  host = people[0]
  code = host.send(Server.courts.open("{name}'s slow court"))
  for guest in people[1..] { seat_guest(host, code, guest) }
  _ = host.send(Server.games.begin(code))
  host.send(Server.games.make_move(code, 1, 0, :seal(Original { gate: :rose, wax: 2 })))
  host.send(Server.games.ring_bell(code, 1, 0))
  wait(1m)
}
