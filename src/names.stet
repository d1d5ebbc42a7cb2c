// Comparing the names that people type.
import unicode
import ../share/figures { Name }

// Whether a reader would take these for one name. A page shows a run of spaces as one.
pub fn look_alike(a: Str, b: Str) -> Bool {
  claim result != differ(a, b) and result != differ(b, a)

  key_of(a) == key_of(b)
}

// The opposite, for a claim that mustn't depend on there being the memory to make a key.
pub spec fn differ(a: Str, b: Str) -> Bool {
  opaque

  if key_of(a) returns a_key and key_of(b) returns b_key { a_key != b_key }
}

// This makes each name's key just once, since it runs on every change to a worksheet.
pub fn are_all_different(names: [Name]) -> Bool {
  claim result == every i, a in names {
    every j, b in names { i == j or differ(a, b) }
  }

  keys = names.map(name => key_of(name))
  every i in 0..keys.size {
    every j in 0..i { keys[i] != keys[j] }
  }
}

fn key_of(name: Str) -> Text { unicode.name_key(name.words().list().join(" ")) }

expect look_alike(" Time  to ship", "TIME TO SHIP")
expect not look_alike("LTE", "LTE-M")
expect look_alike("Caf\u{e9}", "Cafe\u{301}")
