test "a tag runs from the first + to the @, and may be empty" {
  tag = each("shoes", "", "a+b", "+", "Az09._-+=", ".a", "x".repeat(238))
  expect strip("ann+{tag}@example.org") == "ann@example.org"
}

test "a tag holds only letters, digits and five marks" {
  byte = u8(each(0..256))
  is_allowed = byte.is_letter() or byte.is_digit() or "._-+=".bytes.has(byte)
  expect (strip("ann+a{Char(byte)}b@example.org") is not none) == is_allowed
}

expect strip(each("ann@example.org", "ann@a+b.test", "postmaster+a", "")) is none

test "an address that needs quotes has no tag" {
  local_part = each(`"ann+a b"`, `"a b+c"`, "ann+.", "ann+..", "ann+a.", "ann+a..b", ".ann+a")
  expect strip("{local_part}@example.org") is none
}
