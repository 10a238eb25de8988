// Scenes that read back what a game draws: the ring, the drops of wax and the row of steps.
import test_tabs { BrowserTab, css }
import server/scenarios { wait }
import ../share/letters { Account }
import ./main { play }
import ./parties { begun_party }

with scenarios, test_tabs

// The numbers in an attribute, rounded. The ring is 100 units wide, and its radius is 37.
fn numbers_in(tab: BrowserTab, selector: Str, attribute: Str) -> List<Int> {
  var text = tab.attribute(css(selector), attribute) else ""
  for noise in ["M", "Q", "(", ")", "%", ";", ":"] { text = text.replace(noise, " ") }
  text.split(' ').list().filter_map(word => (try word.to_float()).round().to_int())
}

test "the ring has your own seat at the bottom, and its arrows point the way that letters go" {
  play(() => {
    party = begun_party()
    tab = party.game_tab(1)
    places = [1, 2, 3, 4].map(n => numbers_in(tab, ".ring li:nth-child({n})", "style"))
    expect places == [[87, 50], [50, 87], [13, 50], [50, 13]]

    // The first arrow is at the lower left. A turn of 45 degrees points it up the left side.
    expect numbers_in(tab, ".arrow:first-of-type", "transform") == [24, 76, 45]
    party.play_until(5)
    wait(2s)
    expect numbers_in(tab, ".arrow:first-of-type", "transform") == [24, 76, 225]
  })
}

test "a dispute is a thread between its two seats, and each account has its drops of wax" {
  play(() => {
    party = begun_party()
    party.play_until(3)

    // Di's letter really came to Cy from Bo with four drams.
    party.tell_with(2, :recipient, Account { weight: 2, gate: :rose })
    party.play_until(4)

    tab = party.game_tab(3)
    threads = [3, 2, 1].map(n => numbers_in(tab, ".thread:nth-last-child({n})", "d"))
    expect threads == [[87, 50, 50, 50, 50, 87], [13, 50, 50, 50, 87, 50], [50, 13, 50, 50, 87, 50]]
    drops = [1, 2, 3, 4].map(
      n => tab.count(css(".trail:first-child .stops > li:nth-child({n}) .drops i"))
    )
    expect drops == [4, 4, 4, 2]
  })
}

test "the row of steps marks this one, and ends with the vote in the last round" {
  play(() => {
    party = begun_party()
    tab = party.game_tab(0)
    for (step, current, last) in [
      (2, "Carry again", "Debate"), (8, "Tell", "Debate"), (10, "Seal", "Vote"),
    ] {
      party.play_until(step)
      wait(2s)
      expect tab.texts(css(".progress [aria-current]")) == [current]
      expect tab.texts(css(".progress li:last-child")) == [last]
    }
  })
}
