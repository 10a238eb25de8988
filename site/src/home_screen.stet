// The first screen, with the courts that someone belongs to and a way into another.
import ../../src/courts { ListedCourt }
import ./layout { Field, Shell }
import ../../src/account

view Home() at "/" in Shell {
  live name = await Server.account.my_name()
  live my_courts = await Server.courts.mine()

  <main class="flow">
    <h1>"Welcome, {@name}"</h1>
    <div class="columns">
      <form class="card" on.submit={_ = await Server.courts.open(form)}>
        <hgroup><h2>"Host a court"</h2><p>"You'll get a code to give your friends."</p></hgroup>
        <Field label="Its name" name="name" value="{@name}'s court" required autocomplete="off"/>
        <button class="primary">"Open the court"</button>
      </form>
    </div>
    <section>
      <h2>"Your courts"</h2>
      if @my_courts.is_empty() {
        <p class="empty">"You don't belong to a court yet."</p>
      }
      <ul class="list courts">
        for court in @my_courts { <CourtRow court={court}/> }
      </ul>
    </section>
  </main>
}

view CourtRow(court: ListedCourt) {
  <li>
    <div><strong>{court.name}</strong><small>{court.courtiers.join(", ")}</small></div>
  </li>
}
