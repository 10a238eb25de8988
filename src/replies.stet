// Carries the proofs in secrecy.stet out to the queries and mutations themselves, so that they
// cover the lines that find the caller's game and seat. Nothing calls this code.
import calls { CallError }
import error
import server/backend { Now, User }
import server/private_rows { Private }
import ./access
import ./courts
import ./game { Game, Request }
import ./games
import ./seating
import ./state { State }

type Reply<T, E> = given(T) | refused(E)

fn reply<T, E>(call: fn() -> T fails E) -> Reply<T, E> {
  :given(call() catch refusal { return :refused(refusal) })
}

// The same data, with this game saved at that court.
fn holding(db: State, code: Text, number: Int, game: Game) -> State {
  var changed = copy db
  changed.games.put((code, number), Private(code, game))
  changed
}

// ## Queries
// Swapping a game for one that looks alike to the caller makes no difference to what they're sent.

pub fn watching_keeps_every_secret(
  db: State,
  user: User,
  code: Text,
  number: Int,
  a: Game,
  b: Game,
) -> ProofOnly<Bool> fails nothing {
  proved require game.look_alike_to(a, b, user.id)
  claim result

  (with_a, with_b) = (holding(db, code, number, a), holding(db, code, number, b))

  // These keep the search short.
  prove access.has_seat(with_a, user, code) == access.has_seat(with_b, user, code)
  prove with_a.games.row((code, number))?.read(private_rows.read_as(code)) == a
  prove with_b.games.row((code, number))?.read(private_rows.read_as(code)) == b

  in_a = reply(() => games.watch(user, with_a, code, number))
  in_b = reply(() => games.watch(user, with_b, code, number))
  proof game.seats_are_public(a, b, user.id)
  proof if a.seat_of(user.id) is some(seat) { game.sight_keeps_every_secret(a, b, seat) }
  proof_only(identical(in_a, in_b))
}

pub fn visiting_keeps_every_secret(
  db: State,
  user: User,
  code: Text,
  number: Int,
  a: Game,
  b: Game,
) -> ProofOnly<Bool> fails nothing {
  proved require game.look_alike_to(a, b, user.id)
  claim result

  (with_a, with_b) = (holding(db, code, number, a), holding(db, code, number, b))
  in_a = reply(() => seating.visit(user, with_a, code))
  in_b = reply(() => seating.visit(user, with_b, code))
  proof_only(identical(in_a, in_b))
}

pub fn listing_keeps_every_secret(
  db: State,
  user: User,
  code: Text,
  number: Int,
  a: Game,
  b: Game,
) -> ProofOnly<Bool> fails nothing {
  proved require game.look_alike_to(a, b, user.id)
  claim result

  (with_a, with_b) = (holding(db, code, number, a), holding(db, code, number, b))
  in_a = reply(() => courts.mine(user, with_a))
  in_b = reply(() => courts.mine(user, with_b))
  proof_only(identical(in_a, in_b))
}

// ## Mutations

type Refusal = explained(CallError) | other(error.Error)

// What the caller's own game says to this request, from their own seat.
fn refusal_due(
  db: State,
  user: User,
  now: Now,
  code: Text,
  number: Int,
  request: Request,
) -> Refusal? {
  (game, seat) = access.own_game(db, user, code, number) catch why { return :explained(why) }
  :explained(try game.after(seat, request, now).1)
}

// Calls the mutation for this request.
fn send(
  edit db: State,
  user: User,
  now: Now,
  code: Text,
  number: Int,
  request: Request,
) -> Refusal? {
  claim if refusal_due(old db, user, now, code, number, request) returns due {
    identical(result, due)
  }

  // What's saved is the game as that request leaves it, once the stand-ins have moved.
  claim if result is none
      and access.own_game(old db, user, code, number) returns found
      and found.0.after(found.1, request, now) returns changed {
    db.games.row((code, number))?.read(private_rows.read_as(code)) is some(saved)
      and saved.only_stand_ins_moved(changed.0, now)
  }

  {
    match request {
      :make_move(step, move) => games.make_move(user, edit db, now, code, number, step, move)
      :ring_bell(step) => games.ring_bell(user, edit db, now, code, number, step)
      :answer_bell => games.answer_bell(user, edit db, now, code, number)
      :go_on(step) => games.go_on(user, edit db, now, code, number, step)
      :set_away(is_away) => games.set_away(user, edit db, now, code, number, is_away)
      :speak => games.submit(edit db, user, now, code, number, :speak)  // as talk.say does
    }
  } catch refusal {
    return match refusal {
      CallError(why) => :explained(why)
      error.Error(why) => :other(why)
    }
  }

  none
}

// Nor does it make any difference to whether a mutation on that game is refused, or in what words.
pub fn refusals_keep_every_secret(
  db: State,
  user: User,
  code: Text,
  number: Int,
  a: Game,
  b: Game,
  request: Request,
  now: Now,
) -> ProofOnly<Bool> fails nothing {
  proved require game.look_alike_to(a, b, user.id)
  claim result

  var with_a = holding(db, code, number, a), with_b = holding(db, code, number, b)

  // These keep the search short.
  prove access.has_seat(with_a, user, code) == access.has_seat(with_b, user, code)
  prove with_a.games.row((code, number))?.read(private_rows.read_as(code)) == a
  prove with_b.games.row((code, number))?.read(private_rows.read_as(code)) == b

  due_in_a = refusal_due(with_a, user, now, code, number, request)
  due_in_b = refusal_due(with_b, user, now, code, number, request)
  proof game.seats_are_public(a, b, user.id)
  proof if a.seat_of(user.id) is some(seat) {
    game.requests_keep_every_secret(a, b, seat, request, now)
  }

  prove identical(due_in_a, due_in_b)

  // allow(lost-edit): only the replies are compared.
  in_a = send(edit with_a, user, now, code, number, request)

  // allow(lost-edit): only the replies are compared.
  in_b = send(edit with_b, user, now, code, number, request)
  proof_only(identical(in_a, in_b))
}
