import tasks
import test_tabs { css }
import server/scenarios { wait }
import ./account { joined }
import ./main { play }
import ./parties { begun_party, party_of }
import ./seating

with scenarios

test "what's said in the hall is heard in the game, and not in another court" with test_tabs {
  play(() => {
    (party, other) = (begun_party(), party_of(["Ed"]))
    other.say(0, "Anyone here?")
    (ann, bo) = (party.hall_tab(0), party.game_tab(1))
    ann.type("Say something", "I trust <nobody>")
    ann.click("Send")
    bo.type("Say something", " ")
    bo.click("Send")
    expect bo.is_visible("Say something, in up to 300 characters.")
    bo.type("Say something", "Nor do I")
    bo.click("Send")
    wait(2s)
    expect bo.texts(css(".remark")) == ["Ann I trust <nobody>", "Bo Nor do I"]
    expect ann.texts(css(".remark.mine")) == ["Ann I trust <nobody>"]
      and ann.value("Say something") == ""
  })
}

test "a remark can have 300 characters, and a longer one stays in its field" with test_tabs {
  play(() => {
    party = party_of(["Ann", "Bo"])
    (ann, bo) = (party.hall_tab(0), party.hall_tab(1))
    ann.type("Say something", "é".repeat(301))
    ann.click("Send")
    expect ann.is_visible("Say something, in up to 300 characters.")
    expect ann.value("Say something") == "é".repeat(301)
    ann.type("Say something", "é".repeat(300))
    ann.click("Send")
    wait(2s)
    expect bo.texts(css(".remark")) == ["Ann {"é".repeat(300)}"]
  })
}

test "someone at the door, or who has left, can neither listen nor speak" {
  play(() => {
    (party, cy) = (party_of(["Ann", "Bo"]), joined("Cy"))
    cy.send(Server.seating.knock(party.code))
    party.people[1].send(Server.seating.leave(party.code))
    for outsider in [cy, copy party.people[1]] {
      expect outsider.send(Server.talk.listen(party.code)) fails e and e.kind is :forbidden
      expect outsider.send(Server.talk.say(party.code, "Psst")) fails e and e.kind is :forbidden
    }
  })
}

test "a court keeps its latest 200 remarks, even when people speak at once" {
  play(() => {
    party = party_of(["Ann", "Bo"])
    for number in 1..=199 { party.say(0, "{number}") }

    _ = tasks.map_index(4, i => party.people[i % 2].post_call(Server.talk.say(party.code, "Aye")))
    heard = party.people[1].send(Server.talk.listen(party.code))
    expect heard.size == 200 and heard[0].words == "4" and heard.count(it => it.words == "Aye") == 4
  })
}
