import server/access_test { Customer }
import server/request_search
import server/scenarios { TestClient, wait }
import ./account { joined }
import ./main { play }
import ./parties { Party, hall_of, new_court_of, party_of }
import ./seating

with scenarios

// This fails if a user can see or change what's another's. It finds each export by itself.
test "each route keeps users apart" {
  set_time_limit(5m)
  access_test.run(play, set_up_users, [
    :shared("/_calls/account/join"),

    // These work for whoever has a court's code. seating.tests checks how little they give.
    :shared("/_calls/seating/visit /_calls/seating/knock /_calls/seating/leave"),
  ])
}

// A seed takes half a minute, so all 128 would hold up every release.
test "no request panics or breaks a rule" {
  set_time_limit(10m)
  request_search.run(play, u8(each(0..3)), set_up_users)
}

// This is called for each of two hosts, on one server. Each has a court that's between games, and
// one that's in the middle of one.
fn set_up_users(name: Str) -> Customer {
  party = party_of([name, "{name}-2", "{name}-3", "{name}-4"])
  finish_a_game(party)
  Party { code, people } = party
  for guest in ["a", "b"] { joined("{name}-{guest}").send(Server.seating.knock(code)) }
  people[0].send(Server.seating.dismiss(code, hall_of(people[0], code).door[0].id))
  leaver = joined("{name}-c")
  for call in [Server.seating.knock(code), Server.seating.leave(code)] { leaver.send(call) }
  stall_a_game(people, name)

  signed_out = joined("old-{name}")
  expect signed_out.post("/_calls/sign_out", "").status() == 204
  Customer { people, refused: [(signed_out, "/_calls/account/my_name")] }
}

// One guest steps away, and the host goes on without the rest. Stand-ins then play for them all,
// which takes far fewer calls.
fn finish_a_game(party: Party) {
  party.begin()
  party.set_away(1, true)
  ring_out(party)
  party.go_on(0)
  Party { code: party.code, people: [party.people[0]] }.play_until(15)
}

fn stall_a_game(people: [TestClient], name: Str) {
  party = new_court_of(people, name: "{name}'s slow court")
  party.begin()
  ring_out(party)
}

// Only the host moves, and the bell runs out.
fn ring_out(party: Party) {
  party.move_truthfully([0])
  party.ring(0)
  wait(1m)
}
