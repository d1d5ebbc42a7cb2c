// The proofs hold whichever spellings count as one name, so this tries every character that a
// reader can't tell from a space, or can't see at all.

fn characters_with(property: Str) -> List<Char> {
  ranges = unicode.property_ranges(property) else panic("Unicode has that property")
  var found = List<Char>()
  for ends in ranges.chunks(2) {
    for code in ends[0]..=ends[1] { found.push(Char.of(u32(code)) else never) }
  }

  found
}

test "any kind of space is just a space, however many there are" {
  for space in characters_with("White_Space") {
    expect look_alike("Time to ship", "{space}Time{space}to {space}ship{space}")
    expect not look_alike("Lina", "Li{space}na")
  }
}

test "a character that isn't drawn makes no difference, wherever it is" {
  controls = characters_with("Cc").filter(it => not it.is_space())
  for hidden in characters_with("Default_Ignorable_Code_Point") + controls {
    expect look_alike("Caf\u{e9} ABC", "{hidden} Cafe{hidden}\u{301} {hidden} A{hidden}BC{hidden}")
  }
}

test "a letter, a digit or a sign always makes a difference" {
  for shown in characters_with(each("Lu", "Nd", "Sm", "P")) {
    expect not look_alike("Plan", "Plan{shown}")
  }
}

test "names that an earlier release saved still pass the check that a new one starts with" {
  expect are_all_different(["Delta patches", "Delta\u{a0}patches", "Delta patches\u{200b}"])
}
