// Comparing the names that people type.
import unicode
import server/account
import ../share/figures { Name }

// Whether a reader would take these for one name. A name that's typed is tested with this.
pub fn look_alike(a: Str, b: Str) -> Bool {
  claim result or (differ(a, b) and differ(b, a))

  as_drawn(key_of(a)) == as_drawn(key_of(b))
}

// A page shows any run of spaces as one, and leaves out the characters that have no shape.
fn as_drawn(key: Str) -> Text {
  var drawn = ""
  for c in key.chars {
    is_hidden = unicode.is_default_ignorable(c) or unicode.category(c) is :control
    if c.is_space() { drawn.push(' ') } else if not is_hidden { drawn.push_char(c) }
  }

  key_of(drawn)
}

// Whether all of a name is drawn. A hidden character can even reverse the text that follows it.
pub fn is_visible(name: Str) -> Bool { account.is_visible_name(unicode.words(name).join(" ")) }

// What the names in a saved worksheet are held to. It asks less than `look_alike` does, since a
// release won't start if a saved worksheet fails it, and a frozen one can't be mended. It's true if
// there isn't the memory to make a key, so that a claim needn't depend on that.
pub spec fn differ(a: Str, b: Str) -> Bool {
  opaque

  if key_of(a) returns a_key and key_of(b) returns b_key { a_key != b_key }
}

// This makes each name's key just once, since it runs on every change to a worksheet.
pub fn are_all_different(names: [Name]) -> Bool {
  claim result == every i, a in names {
    every j, b in names { i == j or differ(a, b) }
  }

  keys = names.map(name => key_of(name))
  every i in 0..keys.size {
    every j in 0..i { keys[i] != keys[j] }
  }
}

fn key_of(name: Str) -> Text { unicode.name_key(name.words().list().join(" ")) }

expect look_alike(" Time  to ship", "TIME TO SHIP")
expect not look_alike("LTE", "LTE-M")
expect look_alike("Caf\u{e9}", "Cafe\u{301}")
