// A device's date may be wrong, so the page asks the server for the time and counts on from there.
import tab
import ./waking

port ServerClock at "/" {
  now() -> Moment at "GET /time"
}

// A page counts in whole milliseconds at best, so a count that's right can be a little short.
const rounding = 10ms

data Reading { time: Moment, taken: MonotonicTime }

fn Reading.time_at(self, later: MonotonicTime) -> Moment { @time + (later - @taken) }

pub helper server_time() {
  var reading: Reading? = none
  var ticked = Clock.monotonic()
  var wakings = 0

  // It's none until the server has answered.
  pub live now = @reading.map(it => it.time_at(@ticked))

  task ask {
    run while tab.visible
    restart on @wakings

    loop {
      asked = Clock.monotonic()
      var is_prompt = false
      {
        time = await ServerClock.now()
        @ticked = Clock.monotonic()
        is_prompt = @ticked - asked < 1s

        // Counting from the question, and not the reply, never promises time that isn't there. A
        // count that fits this reply is kept, so that a slow one can't spoil it.
        latest = Reading { time, taken: asked }
        fits = @now is some(counted) and time - rounding <= counted <= latest.time_at(@ticked)
        if not fits { @reading = latest }
      } catch _ {}

      // If the reply was slow or never came, try sooner for a better one.
      await sleep(if is_prompt { 15s } else { 5s })
    }
  }

  // The count may stop while a device sleeps, and its connection may die with no sign.
  task catch_up {
    loop {
      await waking.until_woken()
      @wakings += 1
      Server.refresh()
    }
  }

  task tick {
    loop {
      await sleep(250ms)
      @ticked = Clock.monotonic()
    }
  }
}
