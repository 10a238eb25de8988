// Starts the server, which embeds the built page. Its settings are HOST, PORT, HOSTS, DATA and
// STET_BEHIND_PROXY, and it needs none of them.

import cores
import settings
import system
import server/backend
import server/built_page
import server/compression
import server/config
import server/earlier_pages
import server/http
import server/private_rows
import server/saved_state
import ./access
import ./game
import ./games
import ./replies  // Its claims are only proved if the program imports it.
import ./routes
import ./stand_in
import ./state { database }
import ./talk

// No query or mutation can get at a game's secrets except through access.stet.
claim never uses private_rows.read_as except [access.game_at_court, state.State.rules]
claim never uses game.Game.sight except [access.sight, stand_in.catch_up]

// A mutation can only ask whether a game is under way, or make a Request of one. The proofs in
// replies.stet cover both, and wouldn't cover anything that was added to these two lists.
claim never uses access.game_at_court except [
  access.own_game,
  access.game_in_play,
  access.finished_games,
]

claim never uses access.own_game except [access.sight, games.submit]

// A mutation that fails is undone, so one that moved and then looked could read a letter and leave
// no wax on it. Only a query may look.
claim before access.sight(_, _, _, _) inside saved_state.Database.read { true }
claim before access.finished_games(_, _, _) inside saved_state.Database.read { true }

// A second Request's refusal could do the same. List each new mutation that makes one here.
claim before games.submit(_, _, _, _, _, _) inside games.make_move,
    games.ring_bell,
    games.answer_bell,
    games.go_on,
    games.set_away,
    talk.say {
  not games.submit called
}

// Each of these could tell one game's secrets from another's, so nothing else may try them out.
claim never uses game.Game.new except [games.begin]
claim never uses game.Game.after
claim never uses game.Game.make_move except [games.submit, stand_in.catch_up]
claim never uses game.Game.may_follow except [state.State.rules]
claim never uses game.Game.begins_with except [state.State.rules]

fn main() {
  system.private_file_modes()  // so that this machine's other users can't read what it saves
  host = settings.host("HOST") else "127.0.0.1"
  port = settings.port("PORT") else 8080
  routes.config().validate(host)  // so that a bad setting stops it before it upgrades the data
  var page = built_page.load()
  with saved_state.Store = database.open(state.store_options) {
    // After a deploy, a returning visitor then downloads only what has changed in the scripts.
    earlier_pages.remember(edit page, database.upload_folder().path)

    // Up to four cores serve requests. They share what's provided above, and each has its own
    // copy of anything that's created inside this call (stet doc SERVICE.cores).
    cores.each(config.core_count(port), _ => {
      http.serve(
        host,
        port,
        routes.config(),
        routes.identify,
        backend.error_response,
        store: database.upkeep(),
        router => {
          routes.add(edit router)

          router.public_page("GET /*", page)
          router.health("/healthz", () => true)
        },
        order: compression.Gzipped(),
      )
    })
  }
}
