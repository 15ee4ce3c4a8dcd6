// All the changes that a collection has loaded. It's a set: nothing that it tells a caller depends
// on which list a change came in, or when.
import time { Date }
import ./changes { Change }
import ./names { Name }

// The changes are filed under their old name's key, and then their date.
pub type Register { by_name: Map<Text, Map<Date, Change>> }
  // Making a key could run out of memory, so proofs have to be told which calls return.
  claim every key, dated in @by_name {
    every date, change in dated {
      change.date == date and change.old_name.key() returns _ and change.old_name.key() == key
    }
  }

// One name was given two different fates on one day.
pub data Conflict { held: Change, offered: Change }

pub fn Register.new() -> Register {
  claim every change: Change { not result.holds(change) }

  Register { by_name: Map() }
}

pub fn Register.change_on(self, date: Date, key: Str) -> Change? {
  (try @by_name.get(key)).get(date)
}

pub fn Register.holds(self, change: Change) -> Bool {
  @change_on(change.date, change.old_name.key()) == change
}

// A chain has to end because there are only so many of these.
pub spec fn Register.held(self) -> [Change] {
  claim every change: Change {
    if @holds(change) returns _ and @holds(change) { result.has(change) }
  }

  @by_name.values().flat_map(dated => dated.values())
}

pub fn Register.add(edit self, change: Change) {
  // A change is refused just when it contradicts one that's held, and it never displaces another.
  claim fails
    == ((old self).change_on(change.date, change.old_name.key()) is some(held) and held != change)
  claim if succeeds {
    every other: Change {
      @holds(other) == (other == change or (old self).holds(other))
    }
  }

  key = change.old_name.key()
  if @change_on(change.date, key) is some(held) and held != change {
    fail Conflict { held, offered: change }
  }

  @by_name.get_or_insert(key, Map())[change.date] = change
}

pub fn Register.remove(edit self, change: Change) {
  claim every other: Change {
    @holds(other) == (other != change and (old self).holds(other))
  }

  if @holds(change) { _ = @by_name[change.old_name.key()].swap_remove(change.date) }
}

pub fn Register.changes(self) -> List<Change> {
  claim every change: Change { result.has(change) == @holds(change) }

  @by_name.values()
    .flat_map(dated => dated.values())
    .sorted_by(change => (change.date, change.old_name.key()))
}

pub fn Register.genera(self) -> Set<Text> {
  mentioned = @changes().flat_map(change => change.outcome.names() + [change.old_name])
  Set.of(mentioned.map(name => copy name.genus()))
}

// The change is to this name, or to a rank above it.
pub spec fn reaches(change: Change, name: Name) -> Bool {
  any rank in name.ranks() { rank.key() == change.old_name.key() }
}

// On one day a species' own change comes before its genus's, so that it can be an exception.
pub spec fn is_no_later(one: Change, other: Change) -> Bool {
  one.date < other.date
    or (one.date == other.date and one.old_name.words.size >= other.old_name.words.size)
}

// Returns the changes to a name or to a rank above it, oldest first.
pub fn Register.changes_to(self, name: Name) -> List<Change> {
  claim every change in result {
    @holds(change) returns _ and @holds(change) and reaches(change, name)
  }

  claim every change: Change {
    if @holds(change) and reaches(change, name) { result.has(change) }
  }

  claim every later in 0..result.size {
    every earlier in 0..later { is_no_later(result[earlier], result[later]) }
  }

  ranks = name.ranks()
  var found = List<Change>()
  for at, rank in ranks {
    invariant every done in ranks[..at] { done.key() returns _ }
    invariant every change: Change {
      every done in ranks[..at] {
        if @holds(change) and done.key() == change.old_name.key() { found.has(change) }
      }
    }

    found += @changes_under(rank.key())
  }

  found.sorted_by(change => (change.date, -change.old_name.words.size))
}

fn Register.changes_under(self, key: Str) -> List<Change> {
  claim every change in result {
    @holds(change) returns _
      and @holds(change)
      and change.old_name.key() returns _
      and change.old_name.key() == key
  }

  claim every change: Change {
    if @holds(change) and change.old_name.key() == key { result.has(change) }
  }

  @by_name.get(key)?.values() else []
}

// Finds a rename that the renames of its own day lead back to. Such a chain has no end.
pub fn Register.find_circle(self) -> Change? {
  claim if result is some(blamed) { blamed.outcome is :rename(_) and @holds(blamed) }

  changes = @changes()
  for change in changes {
    if change.outcome is :rename(_) and @repeated_rename(change.old_name, change.date) is not none {
      return change
    }
  }

  // The renames may go round only for a name that's split.
  for change in changes {
    if change.outcome is :split(_)
        and @repeated_rename(change.old_name, change.date) is some(rename) {
      return rename
    }
  }

  none
}

// Follows a name through one day's renames, until it meets one for the second time.
fn Register.repeated_rename(self, start: Name, date: Date) -> Change? {
  var name = start, followed = List<Change>()
  while @rename_on(date, name) is some(change) and change.outcome is :rename(renamed) {
    if followed.has(change) { return change }
    name = name.with_rank_renamed(change.old_name, renamed)
    followed.push(change)
  }

  none
}

fn Register.rename_on(self, date: Date, name: Name) -> Change? {
  @changes_to(name).first_where(change => change.date == date and change.outcome is :rename(_))
}
