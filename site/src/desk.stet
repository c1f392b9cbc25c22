// The notice that's being edited.
import locale
import time
import ./rules/notice { Change }
import ./rules/starters

pub var notice = starters.example_in_progress(today())

pub fn today() -> time.Date { locale.local_date(Clock.now()) else time.date(Clock.now()) }

pub fn apply(change: Change) { @notice.apply(change) }
