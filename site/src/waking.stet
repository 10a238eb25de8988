// Notices that a device has slept. Its date goes on meanwhile, but its steady clock may stop, and a
// tab that was showing gets no event.

// Returns once the date has jumped, as it also does if someone sets it. The date itself may be
// wrong, so it doesn't leave this module.
pub fn until_woken() {
  loop {
    (date, steady) = (Clock.now(), Clock.monotonic())
    await sleep(250ms)
    if ((Clock.now() - date) - (Clock.monotonic() - steady)).abs() > 500ms { return }
  }
}
