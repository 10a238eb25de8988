// Helpers that gather friends and play for them, by calling the server as their pages would.
import test_tabs { BrowserTab, role }
import server/scenarios { TestClient }
import ../share/letters { Account, Original, Post }
import ../share/sight { Sight }
import ../share/steps { Move, Step }
import ./account { joined }
import ./courts
import ./games
import ./seating { Hall }

// ## Gathering

// A court, and a client for each of its courtiers, in the order of their seats. The first is host.
pub data Party { code: Text, people: List<TestClient> }

pub fn party_of(names: [Str]) -> Party { new_court_of(names.map(name => joined(name))) }

pub fn new_court_of(people: List<TestClient>, name: Str = "Friday") -> Party {
  code = people[0].send(Server.courts.open(name))
  for guest in people[1..] { seat_guest(people[0], code, guest) }
  Party { code, people }
}

pub fn seat_guest(host: TestClient, code: Str, guest: TestClient) {
  guest.send(Server.seating.knock(code))
  host.send(Server.seating.let_in(code, hall_of(host, code).door[0].id))
}

pub fn hall_of(courtier: TestClient, code: Str) -> Hall {
  copy courtier.send(Server.seating.visit(code)).hall else panic("they aren't seated")
}

pub fn party_of_four() -> Party { party_of(["Ann", "Bo", "Cy", "Di"]) }

// Ann, Bo, Cy, Di, Ed and Flo, whose court plays with an accomplice.
pub fn party_of_six() -> Party {
  party = party_of(["Ann", "Bo", "Cy", "Di", "Ed", "Flo"])
  party.play_with_accomplice(true)
  party
}

pub fn Party.play_with_accomplice(self, is_on: Bool) {
  @people[0].send(Server.seating.play_with_accomplice(@code, is_on))
}

pub fn Party.add_automata(self, count: Int) {
  for _ in 0..count { @people[0].send(Server.seating.add_automaton(@code)) }
}

// ## Beginning a game

// Lets a scene choose how the server's next draw from this many choices comes out.
pub port Lots {
  fix(choices: Int, drawn: Int)
}

pub shared type FixedLots { pub next: Map<Int, Int> = Map() }

pub FixedLots is Lots {
  fn fix(edit self, choices: Int, drawn: Int) { @next[choices] = drawn }
}

pub FixedLots is Random {
  forward bytes
  fn below(edit self, n: Int) -> Int { @next.swap_remove(n) else Random.below(n) }
}

// These seats will have those roles in the next game. The scene needs FixedLots.
pub fn Party.fix_roles(self, forger: Int, accomplice: Int? = none) {
  Lots.fix(choices: @people.size, drawn: forger)

  // The accomplice is drawn from the seats that are left.
  if accomplice is some(seat) {
    Lots.fix(choices: @people.size - 1, drawn: if seat < forger { seat } else { seat - 1 })
  }
}

pub fn Party.begin(self) { _ = @people[0].send(Server.games.begin(@code)) }

// Ann, Bo, Cy and Di, at the start of their first game.
pub fn begun_party() -> Party {
  party = party_of_four()
  party.begin()
  party
}

// The same, where this seat is the forger.
pub fn begun_with_forger(seat: Int) -> Party {
  party = party_of_four()
  party.fix_roles(forger: seat)
  party.begin()
  party
}

// The party of six, at the start of a first game in which Cy is the forger. The accomplice is Ed
// by default.
pub fn begun_with_accomplice(seat: Int = 4) -> Party {
  party = party_of_six()
  party.fix_roles(forger: 2, accomplice: seat)
  party.begin()
  party
}

// ## Looking

pub fn Party.sight(self, seat: Int, game: Int = 1) -> Sight {
  @people[seat].send(Server.games.watch(@code, game))
}

pub fn Party.sights(self) -> List<Sight> { List.filled_by(@people.size, seat => @sight(seat)) }

pub fn Party.game_tab(self, seat: Int) -> BrowserTab {
  @people[seat].open_tab("/courts/{@code}/games/1")
}

pub fn Party.hall_tab(self, seat: Int) -> BrowserTab { @people[seat].open_tab("/courts/{@code}") }

pub fn Party.forger(self) -> Int {
  @people.find_where(it => it.send(Server.games.watch(@code, 1)).role is :forger)
    else panic("no forger")
}

// ## Moving

pub fn Party.move(self, seat: Int, move: Move, game: Int = 1) {
  @people[seat].send(Server.games.make_move(@code, game, @sight(seat, game: game).step, move))
}

// They give this account of the letter that they had at that post, and true ones of the others.
pub fn Party.tell_with(self, seat: Int, post: Post, account: Account) {
  var story = @sight(seat).true_story()
  story.accounts[Int(post)] = account
  @move(seat, :tell(story))
}

// Those who haven't moved seal the Rose Gate with 1 to 5 drams in the order of their seats, pass
// letters on as they are, tell the truth, and vote for the next seat.
pub fn Party.play_until(self, step: Step, game: Int = 1) {
  for current in @sight(0, game: game).step..step {
    for seat in 0..@people.size {
      sight = @sight(seat, game: game)
      if sight.step == current and not sight.has_moved() {
        @move(seat, plain_move(sight), game: game)
      }
    }
  }
}

pub fn plain_move(sight: Sight) -> Move {
  match sight.phase() {
    :sealing => :seal(Original { gate: :rose, wax: sight.my_seat % 5 + 1 })
    :first_leg | :second_leg => :pass(none)
    :telling => :tell(sight.true_story())
    :debating => :ready
    :voting | :over => :vote((sight.my_seat + 1) % sight.faces.size)
  }
}

// The seconds that this tab's countdown shows, which are 0 once it says that they've run out.
pub fn seconds_shown(tab: BrowserTab) -> Int {
  [text] = tab.texts(role(:timer)) else panic("there should be one countdown")
  if text == "Nobody has answered the bell." { return 0 }
  text.words().list().filter_map(word => word.to_int()).first() else panic("there's no number")
}
