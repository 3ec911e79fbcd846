// Tagged addresses, such as ann+shoes@example.org.

// Returns the address without its tag and the `+` before that, or none if it has no tag.
pub fn strip(address: Str) -> Text? {
  (local_part, domain) = address.cut_last('@')
  (name, tag) = local_part.cut('+')

  // A closing quote is no tag's byte, so an address that has kept its quotes has no tag.
  if not (try tag).bytes.all(c => is_tag_byte(c)) or has_stray_dot(local_part) { return none }
  "{name}@{try domain}"
}

// Tags get used as folder names.
fn is_tag_byte(c: u8) -> Bool {
  c is 'a'..='z' | 'A'..='Z' | '0'..='9' | '.' | '_' | '-' | '+' | '='
}

// Such a name needs quotes (RFC 5321, 4.1.2), though the gate reads it without them. This is what
// keeps `.` and `..` from being tags.
fn has_stray_dot(local_part: Str) -> Bool {
  local_part.starts_with(".") or local_part.ends_with(".") or local_part.contains("..")
}
