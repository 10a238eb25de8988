import tasks
import test_tabs { css, open_tab }
import server/scenarios { TestClient, wait }
import ./account { join_by_form, joined }
import ./main { play }
import ./parties { Party, begun_party, hall_of, party_of }
import ./courts

with scenarios

fn seated_names(courtier: TestClient, code: Str) -> List<Text> {
  hall_of(courtier, code).seats.map(seat => seat.name)
}

test "a guest sees only the names of a court and its host, until the host seats them" {
  play(() => {
    (Party { code, people }, cy) = (party_of(["Ann", "Bo"]), joined("Cy"))
    for _ in 0..2 { cy.send(Server.seating.knock(code)) }
    expect cy.send(Server.seating.visit(code))
      == Visit { name: "Friday", host_name: "Ann", has_knocked: true, hall: none }

    [guest] = hall_of(people[0], code).door else panic("knocking twice should count once")
    for _ in 0..2 { people[0].send(Server.seating.let_in(code, guest.id)) }
    expect seated_names(cy, code) == ["Ann", "Bo", "Cy"] and hall_of(cy, code).door.is_empty()
  })
}

test "only the host seats, moves or dismisses anyone, or closes the court" {
  play(() => {
    (Party { code, people }, cy) = (party_of(["Ann", "Bo"]), joined("Cy"))
    cy.send(Server.seating.knock(code))
    hall = hall_of(people[0], code)
    (bo_id, cy_id) = (hall.seats[1].id, hall.door[0].id)
    for caller in [copy people[1], cy] {
      expect caller.send(Server.seating.let_in(code, cy_id)) fails e and e.kind is :forbidden
      expect caller.send(Server.seating.dismiss(code, bo_id)) fails e and e.kind is :forbidden
      expect caller.send(Server.seating.move_seat(code, bo_id, hall.host_id)) fails e
        and e.kind is :forbidden
      expect caller.send(Server.courts.close(code)) fails e and e.kind is :forbidden
    }

    expect hall_of(people[0], code) == hall
  })
}

test "the host orders the ring, and can't be removed from it" {
  play(() => {
    Party { code, people } = party_of(["Ann", "Bo", "Cy", "Di"])
    (ann, seats) = (people[0], hall_of(people[0], code).seats)
    ann.send(Server.seating.move_seat(code, seats[3].id, seats[1].id))
    ann.send(Server.seating.move_seat(code, seats[0].id, none))
    expect seated_names(ann, code) == ["Di", "Bo", "Cy", "Ann"]

    ann.send(Server.seating.dismiss(code, seats[1].id))
    people[2].send(Server.seating.leave(code))
    expect seated_names(ann, code) == ["Di", "Ann"]
    expect people[1].send(Server.seating.visit(code)).hall is none
    expect ann.send(Server.seating.let_in(code, seats[2].id)) fails e
      and e.message == "They're no longer at the door."
    expect ann.send(Server.seating.leave(code)) fails e and e.kind is :invalid
    expect ann.send(Server.seating.dismiss(code, seats[0].id)) fails e and e.kind is :invalid
  })
}

test "when eleven guests are let in at once, nine get the seats that are left" {
  play(() => {
    Party { code, people } = party_of(["Ann"])
    for number in 0..11 { joined("Guest {number}").send(Server.seating.knock(code)) }
    door = hall_of(people[0], code).door
    replies = tasks.map_index(11, i => people[0].post_call(Server.seating.let_in(code, door[i].id)))
    expect replies.count(reply => reply.contains("The ring has only 10 seats.")) == 2
    expect hall_of(people[0], code).seats.size == 10 and hall_of(people[0], code).door.size == 2
  })
}

test "at most twenty people wait at a door" {
  play(() => {
    knocking = Server.seating.knock(party_of(["Ann"]).code)
    for number in 0..20 { joined("Guest {number}").send(knocking) }
    expect joined("Late").send(knocking) fails e
      and e.message == "Too many people are waiting at this door."
  })
}

test "a court that's closed is gone for everyone" {
  play(() => {
    Party { code, people } = party_of(["Ann", "Bo"])
    people[0].send(Server.courts.close(code))
    expect people[1].send(Server.courts.mine()).is_empty()
    expect people[1].send(Server.seating.knock(code)) fails e and e.kind is :not_found
  })
}

// ## Through the page

test "a newcomer follows the host's link, joins, knocks and is seated" with test_tabs {
  play(() => {
    host = joined("Ann").open_tab("/")
    host.click("Open the court")
    host.click("Copy link")
    expect (host.copied() else "").ends_with(host.address())

    guest = open_tab(host.address(), browser: "phone")
    join_by_form(guest, "Bo")
    guest.click("Knock at the door")
    expect guest.is_visible("You've knocked. Ann will seat you.")
    wait(2s)
    host.click("Seat Bo")
    wait(2s)
    expect guest.texts(css(".ring .name")) == ["Ann", "Bo"]
    expect guest.texts(css(".ring .mine .name")) == ["Bo"] and not guest.is_visible("Remove Bo")

    host.click("Remove Bo")
    wait(2s)
    expect guest.is_visible("Knock at the door")
  })
}

test "during a game a guest can't be seated, but can be turned away or stop waiting"
    with test_tabs {
  set_time_limit(2m)
  play(() => {
    party = begun_party()
    (ann, bo) = (party.hall_tab(0), party.hall_tab(1))
    ed = joined("Ed").open_tab("/courts/{party.code}")
    ed.click("Knock at the door")
    wait(2s)
    expect ann.is_disabled("Seat Ed")
    expect bo.texts(css(".door li")) == ["Ed"] and bo.count(css(".door button")) == 0

    ann.click("Turn Ed away")
    wait(2s)
    ed.click("Knock at the door")
    wait(2s)
    expect ann.is_visible("At the door") and bo.is_visible("At the door")
    ed.click("Stop waiting")
    wait(2s)
    expect not ann.is_visible("At the door") and not bo.is_visible("At the door")
  })
}

test "a code can be typed in small letters, and a wrong one is explained" with test_tabs {
  play(() => {
    (party, tab) = (party_of(["Ann"]), joined("Bo").open_tab("/"))
    tab.type("The court's code", "AEIOU")
    tab.click("Go to its door")
    expect tab.is_visible("No court has that code. It may have been closed.")
    tab.type("The court's code", " {party.code.lower_ascii()} ")
    tab.click("Go to its door")
    expect tab.is_visible("Knock at the door")
  })
}

test "the host moves a seat, a guest leaves, and the host closes the court" with test_tabs {
  play(() => {
    Party { code, people } = party_of(["Ann", "Bo", "Cy"])
    (host, guest) = (people[0].open_tab("/courts/{code}"), people[1].open_tab("/courts/{code}"))
    host.press_in("Move Cy", "space")
    host.press("up")
    host.press("space")
    wait(2s)
    expect guest.texts(css(".ring .name")) == ["Ann", "Cy", "Bo"]

    guest.click("Leave the court")
    guest.click("Leave")
    wait(2s)
    expect host.texts(css(".ring .name")) == ["Ann", "Cy"]
    host.click("Close the court")
    host.click("Close it")
    expect host.is_visible("You don't belong to a court yet.")
  })
}
