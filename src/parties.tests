// Helpers that gather friends and play for them, by calling the server as their pages would.
import test_tabs { BrowserTab, role }
import server/scenarios { TestClient, wait }
import ../share/letters { Account, Gate, Original, Post }
import ../share/sight { Sight }
import ../share/steps { Move, Step }
import ./account { joined }
import ./courts
import ./games
import ./moves { truthful_move }
import ./seating { Hall }
import ./talk

// ## Gathering

// A court, and a client for each of its courtiers, in the order of their seats. The first is host.
pub data Party { code: Text, people: List<TestClient> }

pub fn party_of(names: [Str]) -> Party { new_court_of(names.map(name => joined(name))) }

pub fn new_court_of(people: List<TestClient>, name: Str = "Friday") -> Party {
  code = people[0].send(Server.courts.open(name))
  for guest in people[1..] { seat_guest(people[0], code, guest) }
  Party { code, people }
}

pub fn seat_guest(host: TestClient, code: Str, guest: TestClient) {
  guest.send(Server.seating.knock(code))
  host.send(Server.seating.let_in(code, hall_of(host, code).door[0].id))
}

pub fn hall_of(courtier: TestClient, code: Str) -> Hall {
  copy courtier.send(Server.seating.visit(code)).hall else panic("they aren't seated")
}

pub fn party_of_four() -> Party { party_of(["Ann", "Bo", "Cy", "Di"]) }

// Ann, Bo, Cy, Di, Ed and Flo, whose court plays with an accomplice.
pub fn party_of_six() -> Party {
  party = party_of(["Ann", "Bo", "Cy", "Di", "Ed", "Flo"])
  party.play_with_accomplice(true)
  party
}

pub fn Party.play_with_accomplice(self, is_on: Bool) {
  @people[0].send(Server.seating.play_with_accomplice(@code, is_on))
}

pub fn Party.add_automata(self, count: Int) {
  for _ in 0..count { @people[0].send(Server.seating.add_automaton(@code)) }
}

// ## Beginning a game

// Lets a scene choose how the server's next draw from this many choices comes out.
pub port Lots {
  fix(choices: Int, drawn: Int)
}

pub shared type FixedLots { pub next: Map<Int, Int> = Map() }

pub FixedLots is Lots {
  fn fix(edit self, choices: Int, drawn: Int) { @next[choices] = drawn }
}

pub FixedLots is Random {
  forward bytes
  fn below(edit self, n: Int) -> Int { @next.swap_remove(n) else Random.below(n) }
}

// These seats will have those roles in the next game. The scene needs FixedLots.
pub fn Party.fix_roles(self, forger: Int, accomplice: Int? = none) {
  Lots.fix(choices: @people.size, drawn: forger)

  // The accomplice is drawn from the seats that are left.
  if accomplice is some(seat) {
    Lots.fix(choices: @people.size - 1, drawn: if seat < forger { seat } else { seat - 1 })
  }
}

pub fn Party.begin(self) { _ = @people[0].send(Server.games.begin(@code)) }

// Ann, Bo, Cy and Di, at the start of their first game.
pub fn begun_party() -> Party {
  party = party_of_four()
  party.begin()
  party
}

// The same, where this seat is the forger.
pub fn begun_with_forger(seat: Int) -> Party {
  party = party_of_four()
  party.fix_roles(forger: seat)
  party.begin()
  party
}

// The party of six, at the start of a first game in which Cy is the forger. The accomplice is Ed
// by default.
pub fn begun_with_accomplice(seat: Int = 4) -> Party {
  party = party_of_six()
  party.fix_roles(forger: 2, accomplice: seat)
  party.begin()
  party
}

// ## Looking

pub fn Party.sight(self, seat: Int, game: Int = 1) -> Sight {
  @people[seat].send(Server.games.watch(@code, game))
}

pub fn Party.sights(self) -> List<Sight> { List.filled_by(@people.size, seat => @sight(seat)) }

pub fn Party.game_tab(self, seat: Int) -> BrowserTab {
  @people[seat].open_tab("/courts/{@code}/games/1")
}

pub fn Party.hall_tab(self, seat: Int) -> BrowserTab { @people[seat].open_tab("/courts/{@code}") }

pub fn Party.forger(self) -> Int {
  @people.find_where(it => it.send(Server.games.watch(@code, 1)).role is :forger)
    else panic("no forger")
}

// The seconds that this tab's countdown shows, which are 0 once it says that they've run out.
pub fn seconds_shown(tab: BrowserTab) -> Int {
  [text] = tab.texts(role(:timer)) else panic("there should be one countdown")
  if text == "Nobody has answered the bell." { return 0 }
  text.words().list().filter_map(word => word.to_int()).first() else panic("there's no number")
}

// ## Moving

pub fn Party.move(self, seat: Int, move: Move, game: Int = 1) {
  @people[seat].send(Server.games.make_move(@code, game, @sight(seat, game: game).step, move))
}

pub fn Party.move_truthfully(self, seats: [Int], game: Int = 1) {
  for seat in seats {
    @move(seat, truthful_move(@sight(seat, game: game)), game: game)
  }
}

// They open the letter that they hold, and pass it on with this gate.
pub fn Party.forge(self, seat: Int, gate: Gate) {
  for move in [Move.open, Move.pass(gate)] { @move(seat, move) }
}

// They give this account of the letter that they had at that post, and true ones of the others.
pub fn Party.tell_with(self, seat: Int, post: Post, account: Account) {
  var story = @sight(seat).true_story()
  story.accounts[Int(post)] = account
  @move(seat, :tell(story))
}

// Those who haven't moved make each step's `truthful_move`.
pub fn Party.play_until(self, step: Step, game: Int = 1) {
  for current in @sight(0, game: game).step..step {
    for seat in 0..@people.size {
      sight = @sight(seat, game: game)
      if sight.step == current and not sight.has_moved() {
        @move(seat, truthful_move(sight), game: game)
      }
    }
  }
}

// Everyone seals the Rose Gate with 2 drams in round 1. Cy, who has to be the forger, forges Bo's
// letter to the River Gate and Ann's to the Crown Gate.
pub fn Party.forge_both_letters(self) {
  for seat in 0..@people.size { @move(seat, :seal(Original { gate: :rose, wax: 2 })) }
  @forge(2, :river)
  @play_until(2)
  @forge(2, :crown)
}

// The forger forges their first letter in this many rounds, and the court comes to the vote.
pub fn Party.play_to_vote(self, forgeries: Int) {
  for round in 0..forgeries {
    @play_until(round * 5 + 1)
    @forge(@forger(), :raven)
  }

  @play_until(14)
}

pub fn Party.say(self, seat: Int, words: Str) { @people[seat].send(Server.talk.say(@code, words)) }

// ## Absence and the bell

// Everyone but Di has sealed a letter.
pub fn waiting_for_di() -> Party {
  party = begun_party()
  party.move_truthfully([0, 1, 2])
  party
}

pub fn Party.set_away(self, seat: Int, is_away: Bool, game: Int = 1) {
  @people[seat].send(Server.games.set_away(@code, game, is_away))
}

pub fn Party.ring(self, seat: Int, game: Int = 1) {
  @people[seat].send(Server.games.ring_bell(@code, game, @sight(seat, game: game).step))
}

pub fn Party.answer(self, seat: Int, game: Int = 1) {
  @people[seat].send(Server.games.answer_bell(@code, game))
}

pub fn Party.go_on(self, seat: Int, game: Int = 1) {
  @people[seat].send(Server.games.go_on(@code, game, @sight(seat, game: game).step))
}

// Whether there's a bell that nobody has answered, even if its minute is up.
pub fn Party.has_bell(self, game: Int = 1) -> Bool { @sight(0, game: game).bell_ends is not none }

// They answer a bell, which has to have been rung.
pub fn Party.does_answer_stop_bell(self, seat: Int, game: Int = 1) -> Bool {
  expect @has_bell(game: game)
  @answer(seat, game: game)
  not @has_bell(game: game)
}

// Ann rings, Di answers, and ten minutes pass. So the next bell will be the last.
pub fn Party.stall(self, game: Int = 1) {
  @ring(0, game: game)
  expect @does_answer_stop_bell(3, game: game)
  wait(10m)
}
