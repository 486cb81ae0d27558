// The calculations' tests all happen in June 2026.
import time { Date }

pub fn june(day: Int) -> Date { Date.of(2026, 6, day) else panic("June has that day") }
