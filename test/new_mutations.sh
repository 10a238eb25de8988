#!/bin/sh
# Adds mutations that give the forger away to a copy of the program, and expects each to be refused.
project=$(cd "$(dirname "$0")/.." && pwd) || exit
copy=$(mktemp -d) || exit
trap 'rm -rf "$copy"' EXIT
cd "$copy" || exit

# Starts again from the program, with a new method of Game and a new mutation that has this body.
add_nudge() {
  rm -rf src site share saved
  mkdir site
  for part in package.stet src site/src share saved; do cp -R "$project/$part" "$part" || exit; done
  cat >> src/game.stet <<'END'

pub fn Game.nudge(self, step: Step, other: Seat) {
  if step == 9 and other == @forger { fail calls.invalid("They won't be nudged.") }
}
END
  cat >> src/games.stet <<END

export mutation nudge(user: User, edit db: State, now: Now, code: Text, number: Int, step: Step, other: Seat) {
  $1
}
END
}

# It has to be refused for breaking the claim about this function, and not for some other mistake.
expect_refused() {
  if stet check src/main.stet > report 2>&1 || ! grep -q "claim never uses $1.*games.nudge" report; then
    cat report
    echo "games.nudge should have been refused for using $1"
    exit 1
  fi
}

add_nudge 'var (game, _) = access.own_game(db, user, code, number)
  game.nudge(step, other)
  save(edit db, now, code, number, game)'
expect_refused own_game

add_nudge 'if access.any_game(db, user, code, number) is some(game) { game.nudge(step, other) }'
cat >> src/access.stet <<'END'

pub fn any_game(db: State, user: User, code: Str, number: Int) -> Game? {
  game_at_court(db, user, code, number)
}
END
expect_refused game_at_court

add_nudge 'guess = Private(code, Game(access.entered_court(db, user, code).seats, other, now))
  if step == 0 and db.games.get((code, number)) == guess { fail calls.invalid("Not them.") }'
expect_refused Game.new
