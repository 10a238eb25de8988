// The line that names those who are late, and says how long each has been quiet.
import locale
import ../../share/sight { Face }
import ./server_clock { server_time }

pub view WaitingLine(faces: [Face]) {
  live clock = server_time()
  live late = faces.filter(face => face.is_late())
  live endings = endings_of_list(@late.size)

  <p class="waiting-line" role="status">
    "Waiting for"
    for place, face in @late key place {
      " "
      <span>
        <bdi>{face.name}</bdi>
        if @clock.now is some(now) and face.minutes_quiet(now) is some(minutes) {
          " "
          // A screen reader would otherwise read the whole line again at every minute.
          <span class="muted" aria-live="off">"(quiet for {minutes} min)"</span>
        }
        {@endings[place]}
      </span>
    }
  </p>
}

// What follows each name in a list of this many, such as ", and". Keeping that with its name lets a
// line break between two courtiers, and not in the middle of one.
fn endings_of_list(count: Size) -> List<Text> {
  outline: Text = "{locale.list(List.filled(count, "@"))}."
  outline.split('@').list()[1..].map(ending => ending.trim_end())
}
