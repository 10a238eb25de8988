// The hall's record of finished games.
import extra/data_table
import ../../share/verdict { Outcome }
import ../../src/chronicle { Chronicle }

pub view ChronicleSection(code: Str, chronicle: Chronicle) {
  live columns = [
    data_table.column("name", "Courtier"),
    data_table.column("wins", "Wins"),
    data_table.column("games", "Games"),
    data_table.column("escapes", "Wins as forger"),
  ]
  live table = data_table.table(
    chronicle.standings,
    standing => standing.id,
    @columns,
    default_sort: "-wins",
    is_paged: false,
  )

  <div class="columns">
    <div class="card stack standings">
      <h2>"Standings"</h2>
      <data_table.Table table={@table} label="Standings">
        view cell(standing, field) {
          if field == "name" {
            <bdi>{standing.name}</bdi>
          } else {
            {@table.cell_text(standing, field)}
          }
        }
      </data_table.Table>
    </div>
    <div class="card stack">
      <h2>"Past games"</h2>
      <ul class="list past-games">
        for game in chronicle.games {
          <li>
            <div>
              <strong><bdi>{game.forger}</bdi> " {fate(game.outcome)}"</strong>
              <small>
                "Game {game.number}"
                if game.accomplice is some(name) { " · " <bdi>{name}</bdi> " was the accomplice" }
              </small>
            </div>
            if game.did_i_play {
              <a
                class="button small"
                href="/courts/{code}/games/{game.number}"
                aria-label="Read the record of game {game.number}"
              >
                "Read the record"
              </a>
            }
          </li>
        }
      </ul>
    </div>
  </div>
}

table fate(outcome: Outcome) -> Str {
  :unmasked    => "was unmasked"
  :plot_failed => "forged too little"
  :escaped     => "got away with it"
}
