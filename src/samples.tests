// Values that several tests share.
import time { Date }

pub fn day(text: Str) -> Date { Date.parse(text) else panic("a test names a real date") }
