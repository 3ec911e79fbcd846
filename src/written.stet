// Makes out an address that may be malformed, so that its refusal can be found. No reply depends on
// anything here.
import ./command { MailAddress }
import ./refusal { Cause }

const spaces = ascii_set_where(c => c.is_space())
const separators = ascii_set_where(c => c.is_space() or c is '<' | '>')
const keyword_bytes = ascii_set_where(c => c.is_letter() or c.is_digit() or c == '-')

// The address that a MAIL or a RCPT gave, which may be invalid.
pub type Mention = sender(MailAddress) | recipient(MailAddress)

pub fn mention_in(line: [u8]) -> Mention? {
  (verb, argument) = command.split_verb(line)
  match verb {
    "MAIL" => :sender(try sender_in(try command.after_keyword(argument, "FROM:")))
    "RCPT" => :recipient(try recipient_in(try command.after_keyword(argument, "TO:")))
    else => none
  }
}

// The address to record for the text that follows `FROM:` or `TO:`.

pub fn sender_in(text: Str) -> MailAddress? { make_out(text, command.parse_sender) }

pub fn recipient_in(text: Str) -> MailAddress? { make_out(text, command.parse_recipient) }

// An address that the gate can read is recorded as it's read, and any other as it was written.
fn make_out(text: Str, read: fn(Str) -> MailAddress fails Cause) -> MailAddress? {
  read(command.parse_path(text.trim_start()).0) catch _ {
    path = try address_in(text)

    // One that's too long to keep, or isn't ASCII, may have a plain one inside that will do.
    choices = [copy path] + addresses_inside(path)
    try choices.filter_map(choice => read(choice) catch _ { MailAddress.of(choice) }).first()
  }
}

// What's inside a malformed address's extra brackets, as it would have been read without them.

pub fn senders_inside(malformed: Str) -> List<Text> {
  addresses_inside(malformed).map(path => copy (command.without_route(path) catch _ { path }))
}

pub fn recipients_inside(malformed: Str) -> List<Text> {
  addresses_inside(malformed).map(path => command.parse_recipient(path) catch _ { path })
}

// Returns the address in what follows `FROM:` or `TO:`. Once the parameters have been cut off, it
// runs from the first `<` to the last `>`. Without both, it's one word.
fn address_in(argument: Str) -> Str? {
  shape = without_parameters(with_quotes_hidden(argument))
  start = shape.find('<').map(opening => opening + 1) else 0
  if start > 0 and shape[start..].find_last('>') is some(size) {
    return argument[start..start + size]
  }

  word = shape.skip(start, spaces)
  if word == shape.size { return none }
  argument[word..word + (shape[word..].find_in(spaces) else shape.size - word)]
}

// Returns what's inside an address's extra brackets or spaces, as bo@far.test is inside
// `Bo <bo@far.test>`. There may be several, as in `a@far.test>, <b@far.test`.
fn addresses_inside(address: Str) -> List<Text> {
  var inside = List<Text>()
  if address.find_in(separators) is none { return inside }

  var opened: Int? = 0
  for at, byte in with_quotes_hidden(address) + ['>'] {
    if byte == '<' { opened = at + 1 }
    if byte == '>' and opened.take() is some(start) { inside.push(address[start..at].trim()) }
  }

  // The `a` of a>b@far.test is only part of a name.
  inside.filter(plain => plain != address and plain.has('@') == address.has('@'))
}

// Returns the text with each byte between a pair of quotes made a quote too.
fn with_quotes_hidden(text: Str) -> List<u8> {
  var shape = copy text.bytes, opened: Int? = none, is_escaped = false
  for at, byte in text.bytes {
    if byte == '"' and not is_escaped {
      if opened.take() is some(start) {
        for quoted in start..at { shape[quoted] = '"' }
      } else {
        opened = at
      }
    }

    is_escaped = opened is not none and byte == '\\' and not is_escaped
  }

  shape
}

// They begin at the first `NAME=` that starts a word or follows a `>`, unless it leads to the first
// `@`, as in prvs=1=bo@far.test.
fn without_parameters(take shape: List<u8>) -> List<u8> {
  first_at_sign = shape.find('@')
  for at in 0..shape.size {
    if at > 0 and not shape[at - 1].is_space() and shape[at - 1] != '>' { continue }
    equals = shape.skip(at, keyword_bytes)
    if equals == at or shape.get(equals) != '=' { continue }
    if first_at_sign is some(sign) and sign > at and shape[at..sign].find_in(separators) is none {
      continue
    }

    shape.truncate(at)
    break
  }

  shape
}
