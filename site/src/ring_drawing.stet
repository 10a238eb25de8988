// Draws the ring from above, with the viewer's own seat at the bottom.
import avatar { Avatar }
import icons { Icon }
import ../../share/ring
import ../../share/sight { Sight }

const full_turn = 6.283185307179586

// The drawing is 100 units wide, so these are percentages too.
const center = 50.0
const ring_radius = 37.0

data Point { x: F64, y: F64 }

// `place` counts seats clockwise from the viewer's, and may fall between two.
fn point_at(place: F64, size: Int, radius: F64) -> Point {
  angle = full_turn * place / F64(size)
  Point { x: center - radius * angle.sin(), y: center + radius * angle.cos() }
}

// `children` goes in the middle, `lines` is drawn under the seats, and `mark` on each one.
view Ring(names: [Text], my_seat: Int, lines: view(), mark: view(Int), children: view()) {
  <div class="ring" class.crowded={names.size > 7}>
    <svg viewBox="0 0 100 100" aria-hidden="true">
      <circle class="track" cx={center} cy={center} r={ring_radius}/>
      lines()
    </svg>
    <div class="middle">children()</div>
    <ol aria-label="The ring, clockwise">
      for seat, name in names key seat {
        point = point_at(F64(seat - my_seat), names.size, ring_radius)
        <li style.left="{point.x}%" style.top="{point.y}%" class.mine={seat == my_seat}>
          <Avatar name={name} aria-hidden="true"/>
          <bdi class="name">{name}</bdi>
          mark(seat)
        </li>
      }
    </ol>
  </div>
}

pub view HallRing(names: [Text], my_seat: Int) {
  <Ring names={names} my_seat={my_seat}>
    view lines() {}
    view mark(_seat) {}
    <strong class="seat-count">{names.size}</strong>
    <span class="muted">"of {ring.max_seats} seats"</span>
  </Ring>
}

// All the disputes between two seats. `first` is the lower.
data Thread { first: Int, second: Int, count: Int }

fn threads(sight: Sight) -> List<Thread> {
  var counts = Map<(Int, Int), Int>()
  for (a, b) in sight.disputing_pairs() { counts.get_or_insert((min(a, b), max(a, b)), 0) += 1 }
  counts.map(((first, second), count) => Thread { first, second, count })
}

pub view GameRing(sight: Sight) {
  live all_threads = threads(sight)

  <Ring names={sight.names()} my_seat={sight.my_seat}>
    view lines() {
      if sight.ending is none {
        <Arrows size={sight.faces.size} is_clockwise={ring.is_clockwise(sight.round())}/>
      }
      for thread in @all_threads key (thread.first, thread.second) {
        <ThreadLine thread={thread} size={sight.faces.size} my_seat={sight.my_seat}/>
      }
    }
    view mark(seat) {
      if sight.ending?.forger == seat {
        <span class="mark forger" role="img" aria-label="{sight.name_of(seat)} was the forger">
          <Icon name={icons.feather}/>
        </span>
      } else if sight.ending?.accomplice == seat {
        <span class="mark forger" role="img" aria-label="{sight.name_of(seat)} was the accomplice">
          <Icon name={icons.venetian_mask}/>
        </span>
      } else if sight.faces[seat].has_stand_in {
        <span
          class="mark stand-in"
          role="img"
          aria-label="A stand-in plays for {sight.name_of(seat)}"
        >
          <Icon name={icons.bot}/>
        </span>
      } else if sight.faces[seat].has_moved {
        <span class="mark" role="img" aria-label="{sight.name_of(seat)} has moved">
          <Icon name={icons.check}/>
        </span>
      }
    }
  </Ring>
  <ul class="dispute-counts">
    for thread in @all_threads key (thread.first, thread.second) {
      <li>
        <bdi>{sight.name_of(thread.first)}</bdi>
        " against "
        <bdi>{sight.name_of(thread.second)}</bdi>
        ": {thread.count.with_noun("dispute", "disputes")}"
      </li>
    }
  </ul>
}

view Arrows(size: Int, is_clockwise: Bool) {
  for gap in 0..size key gap {
    place = F64(gap) + 0.5
    point = point_at(place, size, ring_radius)
    degrees = 360.0 * place / F64(size) + (if is_clockwise { 0.0 } else { 180.0 })

    // Unturned, it points left, which is clockwise at the bottom of the ring.
    <path
      class="arrow"
      d="M-1.7 0L1.3 -1.5V1.5Z"
      transform="translate({point.x} {point.y}) rotate({degrees})"
    />
  }
}

view ThreadLine(thread: Thread, size: Int, my_seat: Int) {
  live from = point_at(F64(thread.first - my_seat), size, ring_radius)
  live to = point_at(F64(thread.second - my_seat), size, ring_radius)

  <path
    class="thread"
    d="M{@from.x} {@from.y}Q{center} {center} {@to.x} {@to.y}"
    stroke-width={0.5 * F64(thread.count)}
  />
}
