// A new visit's date starts as the day when the agreement is first ticked, since its form may have
// been opened days before. That's told from the draft alone, which outlasts a reload.
import editing { Draft }
import locale
import time

// This is held but shown as blank. Nobody can enter a date that shows nothing, so it isn't taken
// for one that the officer has typed or cleared. The server would refuse its year.
const not_dated_yet = "0001-01-01"

// For a form's preset.
pub fn wait_for_agreement(edit date: Draft<time.Date>) {
  editing.enter(edit date, not_dated_yet, shown: "")
}

pub fn start_if_waiting(edit date: Draft<time.Date>) {
  is_waiting = date.value() is not none and date.text().is_empty()
  if is_waiting and locale.local_date(Clock.now()) is some(today) { date.set(today) }
}
