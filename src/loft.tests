// Each character that has one of these Unicode properties or categories.
fn chars_in(ranges: List<Int>?) -> List<Char> {
  bounds = ranges else panic("Unicode has it")
  var chars = List<Char>()
  for at in 0..bounds.size by 2 {
    for code in bounds[at]..=bounds[at + 1] { chars.push(Char.of(u32(code)) else continue) }
  }

  chars
}

test "a character that takes no room or shows nothing isn't a name by itself" {
  unseen = chars_in(
    each(
      unicode.property_ranges("White_Space"),
      unicode.property_ranges("Default_Ignorable_Code_Point"),
      unicode.category_ranges("Cf"),
      unicode.category_ranges("Mn"),
    )
  )

  for c in unseen { expect NewName.of("{c} {c}") is none }
}

test "a name that has a letter or a digit is taken, unless it's too long or unsafe" (
  rest: Text,
  is_first: Bool,
) {
  seen = each("a", "É", "7", "鳩", "ב")
  name = if is_first { seen + rest } else { rest + seen }
  expect (NewName.of(name) is none) == (Name.of(name) is none)
}

expect NewName.of(each("🐦", "?", "👨\u{200d}👩\u{200d}👧", "Be\u{301}be\u{301}")) is not none
