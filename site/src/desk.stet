// The courtier's own part of the screen, which has whatever they need for their next move.
import icons { Icon }
import locale
import ../../share/sight { Sight }
import ../../share/steps { Move }
import ./letter_desks { CourierDesk, SealingDesk }

pub view Desk(sight: Sight, on.move: Move) {
  <div class="card desk">
    if sight.has_moved() {
      <Waiting sight={sight}/>
    } else {
      match sight.phase() {
        :sealing => <SealingDesk sight={sight} on.move={await on.move(value)}/>
        :first_leg | :second_leg => {
          note = sight.note(sight.round(), sight.phase().post()) else return
          <CourierDesk sight={sight} note={note} on.move={await on.move(value)}/>
        }
        else => {}
      }
    }
  </div>
}

view Waiting(sight: Sight) {
  live late = sight.faces.filter(face => not face.has_moved).map(face => face.name)

  <div class="waiting">
    <Icon name={icons.hourglass}/>
    <h2>
      match sight.phase() {
        :sealing => "Your letter is sealed"
        :first_leg | :second_leg => "The letter has left your hands"
        :telling => "Your story is sworn"
        :debating => "You're ready"
        :voting | :over => "Your vote is cast"
      }
    </h2>
    <p role="status">"Waiting for {locale.list(@late)}."</p>
  </div>
}
