// What the server saves, and the rules that every change has to follow.
import server/members
import server/private_rows { Private }
import server/saved_state
import server/store
import ./court { Court, Courtier, automaton_names }
import ./game { Game }

pub type UserName = Text
  where not it.is_blank() and it.char_count() <= 16, "Enter a name of up to 16 characters."

pub type Words = Text
  where not it.is_blank() and it.char_count() <= 300, "Say something, in up to 300 characters."

pub data Remark { speaker: Courtier, words: Words }

pub data CourtIndexes { member: store.Index<Text>, host: store.Index<Text> }

pub CourtIndexes is store.Indexes<Text, Court> {
  fn add_keys(edit self, _code: Text, court: Court) {
    @host.add(court.host.id)
    for courtier in court.seats {
      if not courtier.is_automaton { @member.add(courtier.id) }
    }
  }
}

pub type State {
  pub names: store.Table<Text, UserName> = store.Table(),  // by account id
  pub courts: store.Table<Text, Court, store.InMemory, CourtIndexes> = store.Table(),  // by code

  // By the court's code and the game's number. A game's owner is that code.
  pub games: store.Table<(Text, Int), Private<Game>> = store.Table(),

  // By the court's code and an id, which puts them in the order that they were made.
  pub remarks: store.Table<(Text, Text), Remark> = store.Table(),
}

pub State is store.Tables

pub const database = saved_state.Database<State>.new()

// People sign in with a name, so that a guest at a party can join without opening their mail.
pub const store_options: saved_state.Options = saved_state.Options {
  members: members.Options { token_transport: :cookie, names: :words },
}

pub State is saved_state.Stored {
  keeps_members = true

  // This runs after every change. If a rule is broken, nothing is saved. Each `proved require`
  // has its rule proved for every mutation too, which only works from this function.
  fn rules(before: State, after: State, edit tx: saved_state.Tx) {
    // A new table won't compile until it's listed here, so that its rules aren't forgotten.
    State { names: _, courts: _, games: _, remarks: _ } = after

    own_name =
      tx.keeps_rule("nobody sets someone else's name", names_are_own(before, after, tx.user_id))
    proved require own_name

    own_court = tx.keeps_rule(
      "a court's host is whoever opened it",
      host_is_opener(before, after, tx.user_id),
    )
    proved require own_court

    host_only = tx.keeps_rule(
      "anyone but the host can only knock or leave",
      host_decides(before, after, tx.user_id),
    )
    proved require host_only

    in_person = tx.keeps_rule(
      "a person only comes to a court by choice, and as themselves",
      people_come_in_person(before, after, tx.user_id),
    )
    proved require in_person

    nothing_left = tx.keeps_rule(
      "a closed court's games and talk go with it",
      closing_leaves_nothing(before, after),
    )
    proved require nothing_left

    host_begins = tx.keeps_rule(
      "only the host begins a game, and it lasts as long as its court",
      host_begins_games(before, after, tx.user_id),
    )
    proved require host_begins

    next_game = tx.keeps_rule(
      "a new game is its court's next, with its ring and setting",
      new_game_is_next(before, after, tx.now),
    )
    proved require next_game

    game_limit = tx.keeps_rule("a court plays at most 100 games", games_are_limited(before, after))
    proved require game_limit

    verdict_first = tx.keeps_rule(
      "during a game, the ring and the setting stay and no other game begins",
      court_waits_for_verdict(before, after),
    )
    proved require verdict_first

    fair_play = tx.keeps_rule(
      "a game only changes by fair play",
      games_change_fairly(before, after, tx.user_id, tx.now),
    )
    proved require fair_play

    own_remark = tx.keeps_rule(
      "only a seated courtier speaks, and only as themselves",
      remarks_are_own(before, after, tx.user_id),
    )
    proved require own_remark

    lasting_talk = tx.keeps_rule(
      "a remark is never changed, and only goes to make room",
      talk_is_kept(before, after),
    )
    proved require lasting_talk
  }
}

// ## Names and courts

fn names_are_own(before: State, after: State, user_id: Str) -> Bool {
  after.names.all_changes(before.names, (id, _, _) => id == user_id)
}

fn host_is_opener(before: State, after: State, user_id: Str) -> Bool {
  after.courts.all_new_values(before.courts, court => court.host.id, id => id == user_id)
}

fn host_decides(before: State, after: State, user_id: Str) -> Bool {
  after.courts.all_changes(before.courts, (_, old_court, new_court) => {
    was = old_court else return true
    was.host.id == user_id or (new_court is some(court) and only_comes_or_goes(user_id, was, court))
  })
}

fn only_comes_or_goes(id: Str, was: Court, court: Court) -> Bool {
  court.without(id) == was.without(id) and (court.seats == was.seats or not court.is_seated(id))
}

fn people_come_in_person(before: State, after: State, user_id: Str) -> Bool {
  after.courts.all_changes(before.courts, (_, old_court, new_court) => {
    court = new_court else return true
    name = after.names.get(user_id)
    court.seats.all(courtier => may_be_at(old_court, courtier, user_id, name))
      and court.door.all(guest => may_be_at(old_court, guest, user_id, name))
  })
}

// Whether this courtier was at the court already, or is the caller, or is one of the automata.
fn may_be_at(old_court: Court?, courtier: Courtier, user_id: Str, user_name: UserName?) -> Bool {
  if old_court is some(was) and (was.seats.has(courtier) or was.door.has(courtier)) { return true }

  if courtier.is_automaton {
    courtier.id == courtier.name and automaton_names.any(name => name == courtier.name)
  } else {
    courtier.id == user_id and user_name == courtier.name
  }
}

// Otherwise a later court that got the same code could read its games and its talk.
fn closing_leaves_nothing(before: State, after: State) -> Bool {
  after.courts.all_changes(before.courts, (code, _, new_court) => {
    new_court is not none
      or (after.games.count_under(code) == 0 and after.remarks.count_under(code) == 0)
  })
}

// ## Games

fn host_begins_games(before: State, after: State, user_id: Str) -> Bool {
  after.games.all_changes(before.games, ((code, _), old_row, new_row) => {
    if new_row is none { return not after.courts.has(code) }
    old_row is not none or after.courts.get(code)?.host.id == user_id
  })
}

fn new_game_is_next(before: State, after: State, now: Moment) -> Bool {
  after.games.all_changes(before.games, ((code, number), old_row, new_row) => {
    (none, some(row)) = (old_row, new_row) else return true
    after.courts.get(code) is some(court)
      and court.game_count == number
      and before.courts.get(code)?.game_count == number - 1
      and row.read(private_rows.read_as(code)) is some(game)
      and game.begins_with(court.seats, court.plays_with_accomplice, now)
  })
}

// The limit is written out, so that a slip in games.stet's own can't move this one too.
fn games_are_limited(before: State, after: State) -> Bool {
  after.games.all_changes(before.games, ((_, number), old_row, _) => {
    old_row is not none or 1 <= number <= 100
  })
}

fn court_waits_for_verdict(before: State, after: State) -> Bool {
  after.courts.all_changes(before.courts, (code, old_court, new_court) => {
    (some(was), some(court)) = (old_court, new_court) else return true
    is_as_it_was = court.seats == was.seats
      and court.plays_with_accomplice == was.plays_with_accomplice
      and court.game_count == was.game_count
    if is_as_it_was { return true }
    latest = before.games.get((code, was.game_count)) else return true
    latest.read(private_rows.read_as(code))?.is_over() != false
  })
}

// Fair play covers who may add a move, who gets a stand-in and when it moves, the bell, and the
// time at which a step begins. fair_play.stet has each of those.
fn games_change_fairly(before: State, after: State, user_id: Str, now: Moment) -> Bool {
  after.games.all_changes(before.games, ((code, _), old_row, new_row) => {
    reader = private_rows.read_as(code)
    was = old_row?.read(reader) else return true
    row = new_row else return true
    row.read(reader) is some(game) and game.may_follow(was, user_id, now)
  })
}

// ## Talk

fn remarks_are_own(before: State, after: State, user_id: Str) -> Bool {
  after.remarks.all_changes(before.remarks, ((code, _), _, new_remark) => {
    remark = new_remark else return true
    remark.speaker.id == user_id
      and after.names.get(user_id) == remark.speaker.name
      and after.courts.get(code)?.is_seated(user_id) == true
  })
}

fn talk_is_kept(before: State, after: State) -> Bool {
  after.remarks.all_changes(before.remarks, ((code, _), old_remark, new_remark) => {
    old_remark is none
      or (new_remark is none
        and (not after.courts.has(code) or after.remarks.count_under(code) >= 200))
  })
}
