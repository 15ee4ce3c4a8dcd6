// Helpers that several modules' tests share.
import ./names { Name }

pub fn name(text: Str) -> Name { Name.parse(text) else panic("not a name") }
