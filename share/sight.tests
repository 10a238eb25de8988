fn minutes_after(since: Moment?, time: Duration) -> Int? {
  face = Face { name: "Cy", has_moved: false, has_stand_in: false, quiet_since: since }
  face.minutes_quiet(Moment.epoch() + time)
}

test "a quiet time is in whole minutes, and isn't shown under one or without a start" {
  times = [-1h, 0s, 1m - 1ms, 1m, 2m - 1ms, 24h]
  expect times.map(time => minutes_after(Moment.epoch(), time)) == [none, none, none, 1, 1, 1440]
  expect times.all(time => minutes_after(none, time) is none)
}
