// Tells apart the names of jobs, of files or of calendars.
import unicode
import ./calendar { Name }

pub fn is_same(a: Str, b: Str) -> Bool { unicode.name_key(a) == unicode.name_key(b) }

// The first name that's the same as an earlier one.
pub fn first_repeat(names: [Name]) -> Name? {
  claim (result is none) == every later in 0..names.size {
    every earlier in 0..later { not is_same(names[earlier], names[later]) }
  }

  var seen = Set<Text>()
  for at, name in names {
    invariant every earlier in 0..at { seen.has(unicode.name_key(names[earlier])) }
    invariant every key in seen {
      any earlier in 0..at { unicode.name_key(names[earlier]) == key }
    }

    invariant every later in 0..at {
      every earlier in 0..later { not is_same(names[earlier], names[later]) }
    }

    prove if seen.has(unicode.name_key(name)) {
      any earlier in 0..at { is_same(names[earlier], names[at]) }
    }

    if not seen.add(unicode.name_key(name)) { return name }
  }

  none
}

// Puts a number after each name that's the same as an earlier one, and leaves the others alone.
pub fn numbered(names: [Name]) -> List<Name> {
  var taken = Set.of(names.map(name => unicode.name_key(name))), seen = Set<Text>()
  var distinct_names = List<Name>()
  for name in names {
    if seen.add(unicode.name_key(name)) {
      distinct_names.push(name)
      continue
    }

    var number = 2
    while not taken.add(unicode.name_key("{name} ({number})")) { number += 1 }
    distinct_names.push("{name} ({number})")
  }

  distinct_names
}

test numbered {
  ["a", "b"]               => ["a", "b"]
  ["a", "A", "a"]          => ["a", "A (2)", "a (3)"]
  ["a", "a", "A (2)", "b"] => ["a", "a (3)", "A (2)", "b"]
}

test "once they're numbered, no names are the same" (names: List<Name>) {
  expect first_repeat(numbered(names + names)) is none
}
