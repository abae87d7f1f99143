// The day is counted from the start of 1970.
pub fn on_day(serial: Int, day: Int) -> Picture {
  Picture { serial, date: time.Date.from_day_number(day) }
}
