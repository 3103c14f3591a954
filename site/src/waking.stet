// Each tab has its own copy of what's stored, and a sleep can leave it behind in two ways.
//
// When a tab wakes, the browser hands it overdue timers and presses before it brings that copy up
// to date, and nothing says when that's been done. So whatever stores anything waits in `catch_up`.
//
// And a tab that's been frozen may never be told what changed. So whatever shows something that's
// stored reads it again when `watch` says so.

const time_to_catch_up = 400ms
const pulse = 250ms

// A hidden tab's timers run only once a second, so a shorter gap than this doesn't show a sleep.
const longest_gap = 1500ms

var last_pulse = Clock.monotonic()
var woke_at: MonotonicTime? = none

task keep_a_pulse {
  loop {
    await sleep(pulse)
    take_pulse()
  }
}

fn take_pulse() {
  now = Clock.monotonic()
  if now - @last_pulse > longest_gap { @woke_at = now }
  @last_pulse = now
}

// This returns at once, unless the tab has just woken.
pub fn catch_up() {
  loop {
    take_pulse()
    awake_for = Clock.monotonic() - (@woke_at else return)
    if awake_for >= time_to_catch_up { return }
    await sleep(time_to_catch_up - awake_for)
  }
}

// Sleeps, and then catches up. A pause that ends late shows a sleep that the pulse would miss.
pub fn pause(time: Duration) {
  due = Clock.monotonic() + time
  await sleep(time)
  if Clock.monotonic() - due > pulse { @woke_at = Clock.monotonic() }
  await catch_up()
}

// The browser doesn't say that a tab was frozen, so this takes any change of visibility for a wake.
pub helper watch(on.wake) {
  task report_each_wake {
    loop {
      await Window.wait_for(["visibilitychange", "pageshow"])
      on.wake()
    }
  }
}
