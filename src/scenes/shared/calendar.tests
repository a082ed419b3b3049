// Sets the simulated machine's clock.
import time
import server/scenarios

pub fn set_clock(to: Moment) {
  scenarios.move_clock(to - Moment.from_ms(scenarios.checkpoint().at))
}

// Midnight UTC on a day of 2027, such as "03-24".
pub fn on(day: Str) -> Moment {
  time.parse("2027-{day}T00:00:00Z") else panic("it isn't a date")
}

// Moves the date on to a minute after midnight, and gives a worker time to notice.
pub fn go_to(day: Str) {
  set_clock(on(day) + 1m)
  scenarios.wait(5s)
}
