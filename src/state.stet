// What the server saves, and the rules that every change has to follow.
import server/members
import server/private_rows { Private }
import server/saved_state
import server/store
import ./court { Court, Courtier, automaton_names }
import ./game { Game }

pub type UserName = Text
  where not it.is_blank() and it.char_count() <= 16, "Enter a name of up to 16 characters."

pub type Words = Text
  where not it.is_blank() and it.char_count() <= 300, "Say something, in up to 300 characters."

pub data Remark { speaker: Courtier, words: Words }

pub data CourtIndexes { member: store.Index<Text>, host: store.Index<Text> }

pub CourtIndexes is store.Indexes<Text, Court> {
  fn add_keys(edit self, _code: Text, court: Court) {
    @host.add(court.host.id)
    for courtier in court.seats {
      if not courtier.is_automaton { @member.add(courtier.id) }
    }
  }
}

pub type State {
  pub names: store.Table<Text, UserName> = store.Table(),  // by account id
  pub courts: store.Table<Text, Court, store.InMemory, CourtIndexes> = store.Table(),  // by code

  // By the court's code and the game's number. A game's owner is that code.
  pub games: store.Table<(Text, Int), Private<Game>> = store.Table(),

  // By the court's code and an id, which puts them in the order that they were made.
  pub remarks: store.Table<(Text, Text), Remark> = store.Table(),
}

pub State is store.Tables

pub const database = saved_state.Database<State>.new()

// People sign in with a name, so that a guest at a party can join without opening their mail.
pub const store_options: saved_state.Options = saved_state.Options {
  members: members.Options { token_transport: :cookie, names: :words },
}

pub State is saved_state.Stored {
  keeps_members = true

  // This runs after every change. If a rule is broken, nothing is saved.
  fn rules(before: State, after: State, edit tx: saved_state.Tx) {
    State { names, courts, games, remarks } = after

    only_own_name = names.all_changes(before.names, (id, _, _) => id == tx.user_id)
    kept_only_own_name = tx.keeps_rule("nobody sets someone else's name", only_own_name)
    proved require kept_only_own_name

    is_own_court =
      courts.all_new_values(before.courts, court => court.host.id, id => id == tx.user_id)
    kept_is_own_court = tx.keeps_rule("a court's host is whoever opened it", is_own_court)
    proved require kept_is_own_court

    host_decides = courts.all_changes(before.courts, (_, old_court, new_court) => {
      was = old_court else return true
      was.host.id == tx.user_id
        or (new_court is some(now) and only_comes_or_goes(tx.user_id, was, now))
    })

    kept_host_decides = tx.keeps_rule("anyone but the host can only knock or leave", host_decides)
    proved require kept_host_decides

    came_in_person = courts.all_changes(before.courts, (_, old_court, new_court) => {
      now = new_court else return true
      name = names.get(tx.user_id)
      now.seats.all(courtier => may_be_at(old_court, courtier, tx.user_id, name))
        and now.door.all(guest => may_be_at(old_court, guest, tx.user_id, name))
    })

    kept_came_in_person =
      tx.keeps_rule("a person only comes to a court by choice, and as themselves", came_in_person)
    proved require kept_came_in_person

    // Otherwise a later court that got the same code could read them.
    leaves_nothing = courts.all_changes(before.courts, (code, _, new_court) => {
      new_court is not none or (games.count_under(code) == 0 and remarks.count_under(code) == 0)
    })

    kept_leaves_nothing =
      tx.keeps_rule("a closed court's games and talk go with it", leaves_nothing)
    proved require kept_leaves_nothing

    host_begins = games.all_changes(before.games, ((code, _), old_row, new_row) => {
      if new_row is none { return not courts.has(code) }
      old_row is not none or courts.get(code)?.host.id == tx.user_id
    })

    kept_host_begins =
      tx.keeps_rule("only the host begins a game, and it lasts as long as its court", host_begins)
    proved require kept_host_begins

    is_next_game = games.all_changes(before.games, ((code, number), old_row, new_row) => {
      (none, some(row)) = (old_row, new_row) else return true
      courts.get(code) is some(court)
        and court.game_count == number
        and before.courts.get(code)?.game_count == number - 1
        and row.read(private_rows.read_as(code)) is some(game)
        and game.begins_with(court.seats, court.plays_with_accomplice, tx.now)
    })

    kept_is_next_game =
      tx.keeps_rule("a new game is its court's next, with its ring and setting", is_next_game)
    proved require kept_is_next_game

    // The limit is written out, so that a slip in games.stet's own can't move this one too.
    is_within_limit = games.all_changes(before.games, ((_, number), old_row, _) => {
      old_row is not none or 1 <= number <= 100
    })

    kept_is_within_limit = tx.keeps_rule("a court plays at most 100 games", is_within_limit)
    proved require kept_is_within_limit

    waits_for_verdict = courts.all_changes(before.courts, (code, old_court, new_court) => {
      (some(was), some(now)) = (old_court, new_court) else return true
      is_as_it_was = now.seats == was.seats
        and now.plays_with_accomplice == was.plays_with_accomplice
        and now.game_count == was.game_count
      if is_as_it_was { return true }
      latest = before.games.get((code, was.game_count)) else return true
      latest.read(private_rows.read_as(code))?.is_over() != false
    })

    kept_waits_for_verdict = tx.keeps_rule(
      "during a game, the ring and the setting stay and no other game begins",
      waits_for_verdict,
    )
    proved require kept_waits_for_verdict

    is_played_fairly = games.all_changes(before.games, ((code, _), old_row, new_row) => {
      reader = private_rows.read_as(code)
      was = old_row?.read(reader) else return true
      row = new_row else return true
      row.read(reader) is some(now) and now.may_follow(was, tx.user_id, tx.now)
    })

    kept_is_played_fairly =
      tx.keeps_rule("each player adds only to their own moves", is_played_fairly)
    proved require kept_is_played_fairly

    is_own_remark = remarks.all_changes(before.remarks, ((code, _), _, new_remark) => {
      remark = new_remark else return true
      remark.speaker.id == tx.user_id
        and names.get(tx.user_id) == remark.speaker.name
        and courts.get(code)?.is_seated(tx.user_id) == true
    })

    kept_is_own_remark =
      tx.keeps_rule("only a seated courtier speaks, and only as themselves", is_own_remark)
    proved require kept_is_own_remark

    is_talk_kept = remarks.all_changes(before.remarks, ((code, _), old_remark, new_remark) => {
      old_remark is none
        or (new_remark is none and (not courts.has(code) or remarks.count_under(code) >= 200))
    })

    kept_is_talk_kept =
      tx.keeps_rule("a remark is never changed, and only goes to make room", is_talk_kept)
    proved require kept_is_talk_kept
  }
}

fn only_comes_or_goes(id: Str, was: Court, now: Court) -> Bool {
  now.without(id) == was.without(id) and (now.seats == was.seats or not now.is_seated(id))
}

// Whether this courtier was at the court already, or is the caller, or is one of the automata.
fn may_be_at(old_court: Court?, courtier: Courtier, user_id: Str, user_name: UserName?) -> Bool {
  if old_court is some(was) and (was.seats.has(courtier) or was.door.has(courtier)) { return true }

  if courtier.is_automaton {
    courtier.id == courtier.name and automaton_names.any(name => name == courtier.name)
  } else {
    courtier.id == user_id and user_name == courtier.name
  }
}
