// Makes out an address that may be malformed, so that its refusal can be found. No reply depends on
// anything here.

const spaces = ascii_set_where(c => c.is_space())
const separators = ascii_set_where(c => c.is_space() or c is '<' | '>')
const keyword_bytes = ascii_set_where(c => c.is_letter() or c.is_digit() or c == '-')

// Returns the address in what follows `FROM:` or `TO:`. Once the parameters have been cut off, it
// runs from the first `<` to the last `>`. Without both, it's one word.
pub fn address_in(argument: Str) -> Str? {
  shape = without_parameters(with_quotes_hidden(argument))
  start = shape.find('<').map(opening => opening + 1) else 0
  if start > 0 and shape[start..].find_last('>') is some(size) {
    return argument[start..start + size]
  }

  word = shape.skip(start, spaces)
  if word == shape.size { return none }
  argument[word..word + (shape[word..].find_in(spaces) else shape.size - word)]
}

// Returns what's inside an address's extra brackets or spaces, as bo@far.test is inside
// `Bo <bo@far.test>`. There may be several, as in `a@far.test>, <b@far.test`.
pub fn addresses_inside(address: Str) -> List<Text> {
  var inside = List<Text>()
  if address.find_in(separators) is none { return inside }

  var opened: Int? = 0
  for at, byte in with_quotes_hidden(address) + ['>'] {
    if byte == '<' { opened = at + 1 }
    if byte == '>' and opened.take() is some(start) { inside.push(address[start..at].trim()) }
  }

  // The `a` of a>b@far.test is only part of a name.
  inside.filter(plain => plain != address and plain.has('@') == address.has('@'))
}

// Returns the text with each byte between a pair of quotes made a quote too.
fn with_quotes_hidden(text: Str) -> List<u8> {
  var shape = copy text.bytes, opened: Int? = none, is_escaped = false
  for at, byte in text.bytes {
    if byte == '"' and not is_escaped {
      if opened.take() is some(start) {
        for quoted in start..at { shape[quoted] = '"' }
      } else {
        opened = at
      }
    }

    is_escaped = opened is not none and byte == '\\' and not is_escaped
  }

  shape
}

// They begin at the first `NAME=` that starts a word or follows a `>`, unless it leads to the first
// `@`, as in prvs=1=bo@far.test.
fn without_parameters(take shape: List<u8>) -> List<u8> {
  first_at_sign = shape.find('@')
  for at in 0..shape.size {
    if at > 0 and not shape[at - 1].is_space() and shape[at - 1] != '>' { continue }
    equals = shape.skip(at, keyword_bytes)
    if equals == at or shape.get(equals) != '=' { continue }
    if first_at_sign is some(sign) and sign > at and shape[at..sign].find_in(separators) is none {
      continue
    }

    shape.truncate(at)
    break
  }

  shape
}
