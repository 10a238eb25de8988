// The first screen, with the courts that someone belongs to and a way into another.
import router
import ../../src/courts { ListedCourt }
import ./layout { Field, Shell }
import ./typed_text { Phrase, WithNames }
import ../../src/account
import ../../src/seating

view Home() at "/" in Shell {
  live name = await Server.account.my_name()
  live my_courts = await Server.courts.mine()

  action go_to_court(code: Text) {
    skip if running

    tidy_code = code.trim().upper_ascii()
    _ = await Server.seating.visit(tidy_code)  // A wrong code is then refused in this form.
    router.push("/courts/{tidy_code}")
  }

  <main class="flow">
    <h1>"Welcome, " <bdi>{@name}</bdi></h1>
    <div class="columns">
      // allow(unchecked-edit): The name is only a suggestion for a new court.
      <form
        class="card"
        on.submit={
          code = await Server.courts.open(form)
          router.push("/courts/{code}")
        }
      >
        <hgroup><h2>"Host a court"</h2><p>"You'll get a code to give your friends."</p></hgroup>
        <Field label="Its name" name="name" value="{@name}'s court" required autocomplete="off"/>
        <button class="primary">"Open the court"</button>
      </form>
      <form class="card" on.submit={go_to_court(form)}>
        <hgroup><h2>"Join your friends"</h2><p>"Ask the host for their six letters."</p></hgroup>
        <Field
          label="The court's code"
          name="code"
          required
          autocomplete="off"
          autocapitalize="characters"
        />
        <button>"Go to its door"</button>
      </form>
    </div>
    <div class="card stack">
      <h2>"Your courts"</h2>
      if @my_courts.is_empty() {
        <p class="empty">"You don't belong to a court yet."</p>
      }
      <ul class="list courts">
        for court in @my_courts { <CourtRow court={court}/> }
      </ul>
    </div>
  </main>
}

view CourtRow(court: ListedCourt) {
  <li>
    <div>
      <strong><Phrase text={court.name} names={court.courtiers}/></strong>
      <small><WithNames text={court.courtiers.join(", ")} names={court.courtiers}/></small>
    </div>
    if court.game_in_play is some(number) {
      <a
        class="button primary"
        href="/courts/{court.code}/games/{number}"
        aria-label="Return to the game at {court.name}"
      >
        "Return to the game"
      </a>
    } else {
      <a class="button" href="/courts/{court.code}" aria-label="Enter {court.name}">"Enter"</a>
    }
  </li>
}
