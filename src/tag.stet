// Tagged addresses, such as ann+shoes@example.org.

// Returns the address without its tag and the `+` before that, or none if it has no tag.
pub fn strip(address: Str) -> Text? {
  claim if result is not none { address.has('@') and address.cut_last('@').0.has('+') }
  claim if result is some(bare) and address.lower_ascii() == address { bare.lower_ascii() == bare }

  (local_part, domain) = address.cut_last('@')
  (name, tag) = local_part.cut('+')

  // A closing quote is no tag's byte, so an address that has kept its quotes has no tag.
  if not (try tag).bytes.all(c => is_tag_byte(c)) or has_stray_dot(local_part) { return none }
  "{name}@{try domain}"
}

// Tags get used as folder names.
fn is_tag_byte(c: u8) -> Bool {
  c is 'a'..='z' | 'A'..='Z' | '0'..='9' | '.' | '_' | '-' | '+' | '='
}

// Such a name needs quotes (RFC 5321, 4.1.2), though the gate reads it without them. This is what
// keeps `.` and `..` from being tags.
fn has_stray_dot(local_part: Str) -> Bool {
  local_part.starts_with(".") or local_part.ends_with(".") or local_part.contains("..")
}

// **Tags.** However an address is put together from a name, a `+`, a tag and a domain, `strip`
// takes out just the `+` and the tag, and does so exactly when that's a proper tag.
pub proof fn is_stripped(address: Str, name: [u8], tag: [u8], domain: [u8]) {
  require address.bytes == name + ['+'] + tag + ['@'] + domain
  require not name.has('+'), not domain.has('@')

  spec local_part = name + ['+'] + tag
  spec needs_quotes = any i in 0..local_part.size {
    local_part[i] == '.' and (i == 0 or i == local_part.size - 1 or local_part[i + 1] == '.')
  }

  spec is_plain = every c in tag {
    c.is_letter() or c.is_digit() or c is '.' | '_' | '-' | '+' | '='
  }

  claim (strip(address) is not none) == (is_plain and not needs_quotes)
  claim if strip(address) is some(bare) { bare.bytes == name + ['@'] + domain }

  // As a folder's name, it never leads to another folder.
  claim if strip(address) is not none {
    not tag.has('/') and not tag.has('\\') and tag != ['.'] and tag != ['.', '.']
  }
}
