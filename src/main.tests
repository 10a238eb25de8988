// Scenes run the real main on a simulated network, disk and clock.
import server/scenarios

// Starts the server, with no settings and no data, and runs a scene.
pub fn play(scene: fn()) { scenarios.run(main, scene) }

shared type ClockAhead { lead: Duration }

ClockAhead is Clock {
  forward monotonic, monotonic_micros
  fn now(edit self) -> Moment { Clock.now() + @lead }
}

// The same, where every device's clock is this far behind the server's, or ahead if it's negative.
pub fn play_with_wrong_clocks(lag: Duration, scene: fn()) {
  scenarios.run(() => {
    with Clock = ClockAhead { lead: lag } { main() }
  }, scene)
}

shared type StoppedClock { time: Moment }

StoppedClock is Clock {
  forward monotonic, monotonic_micros
  fn now(edit self) -> Moment { @time }
}

// The same, where the server's date never changes.
pub fn play_with_stopped_clock(scene: fn()) {
  scenarios.run(() => {
    with Clock = StoppedClock { time: Clock.now() } { main() }
  }, scene)
}

shared type SteadyClock { start: Moment, started: MonotonicTime }

SteadyClock is Clock {
  forward monotonic, monotonic_micros
  fn now(edit self) -> Moment { @start + (Clock.monotonic() - @started) }
}

// The same, where `move_clock` changes only the devices' dates.
pub fn play_with_steady_server(scene: fn()) {
  scenarios.run(() => {
    with Clock = SteadyClock { start: Clock.now(), started: Clock.monotonic() } { main() }
  }, scene)
}
