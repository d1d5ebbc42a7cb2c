// Comparing the names that people type.
import unicode

// Whether a reader would take these for one name. A page shows a run of spaces as one.
pub fn look_alike(a: Str, b: Str) -> Bool { key_of(a) == key_of(b) }

fn key_of(name: Str) -> Text { unicode.name_key(name.words().list().join(" ")) }

expect look_alike(" Time  to ship", "TIME TO SHIP")
expect not look_alike("LTE", "LTE-M")
