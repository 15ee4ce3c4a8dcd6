// Helpers that several modules' tests share.
import time { Date }
import ./names { Name }

pub fn name(text: Str) -> Name { Name.parse(text) else panic("not a name") }

pub fn date(text: Str) -> Date { Date.parse(text) else panic("not a date") }
