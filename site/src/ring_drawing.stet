// Draws the ring from above, with the viewer's own seat at the bottom.
import avatar { Avatar }

const full_turn = 6.283185307179586

// The drawing is 100 units wide, so these are percentages too.
const center = 50.0
const ring_radius = 37.0

data Point { x: F64, y: F64 }

// `place` counts seats clockwise from the viewer's, and may fall between two.
fn point_at(place: F64, size: Int, radius: F64) -> Point {
  angle = full_turn * place / F64(size)
  Point { x: center - radius * angle.sin(), y: center + radius * angle.cos() }
}

// `children` goes in the middle.
pub view Ring(names: [Text], my_seat: Int, children: view()) {
  <div class="ring" class.crowded={names.size > 7}>
    <svg viewBox="0 0 100 100" aria-hidden="true">
      <circle class="track" cx={center} cy={center} r={ring_radius}/>
    </svg>
    <div class="middle">children()</div>
    <ol aria-label="The ring, clockwise">
      for seat, name in names key seat {
        point = point_at(F64(seat - my_seat), names.size, ring_radius)
        <li style.left="{point.x}%" style.top="{point.y}%" class.mine={seat == my_seat}>
          <Avatar name={name} aria-hidden="true"/>
          <span class="name">{name}</span>
        </li>
      }
    </ol>
  </div>
}
