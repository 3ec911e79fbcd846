// Parses the commands of SMTP (RFC 5321).
import smtp
import ./refusal { Cause }
import ./tag

pub const max_size = 2_048  // RFC 5321 asks for 512, and more for extensions.

// These go into replies, headers and the operator's terminal, so they can't hold a control
// character.
pub type HostName = Text where 1 <= it.size <= 255 and it.bytes.all(c => is_host_byte(c))
pub type MailAddress = Text where it.size <= 254 and it.bytes.all(c => c is ' '..='~')

pub type Command =
  | hello(name: HostName, is_extended: Bool)
  | mail(sender: MailAddress, size: Int?)  // The sender of a bounce is empty.
  | recipient(address: MailAddress)
  | data
  | reset
  | noop
  | verify
  | quit

// This is looser than the standard, since many honest servers have an odd name.
fn is_host_byte(c: u8) -> Bool {
  c is 'a'..='z' | 'A'..='Z' | '0'..='9' | '.' | '-' | '_' | ':' | '[' | ']'
}

// A final dot only says that a name is complete.
pub fn is_same_host(a: HostName, b: HostName) -> Bool {
  a.trim_suffix(".").equals_no_case_ascii(b.trim_suffix("."))
}

// TLS and STUN begin with a control byte, and may never send the end of a line.
pub fn begins_binary_protocol(byte: u8) -> Bool { byte < ' ' and not byte.is_space() }

pub fn is_http_request(line: [u8]) -> Bool {
  line.words().list() is [_, _, version] and version.starts_with("HTTP/")
}

pub fn parse(line: [u8]) -> Command {
  (verb, argument) = split_verb(line)
  match verb {
    "HELO" => :hello(parse_host_name(argument), false)
    "EHLO" => :hello(parse_host_name(argument), true)
    "MAIL" => {
      text = after_keyword(argument, "FROM:") else fail Cause.bad_argument
      (sender, parameters) = parse_path(text)
      :mail(parse_sender(sender), declared_size(parameters))
    }
    "RCPT" => {
      text = after_keyword(argument, "TO:") else fail Cause.bad_argument
      (recipient, parameters) = parse_path(text)
      if not parameters.is_empty() { fail Cause.unknown_parameter }
      :recipient(parse_recipient(recipient))
    }
    "DATA" => :data
    "RSET" => :reset
    "NOOP" => :noop
    "VRFY" => :verify
    "QUIT" => :quit
    "AUTH" | "BDAT" | "ETRN" | "EXPN" | "HELP" | "STARTTLS" | "TURN" => fail Cause.not_offered
    else => fail Cause.unknown_command
  }
}

// Returns the verb in upper case, and its argument.
pub fn split_verb(line: [u8]) -> (Text, Text) {
  (verb, rest) = line.utf8_lossy().trim().cut(' ')
  (verb.upper_ascii(), (rest else "").trim())
}

pub fn after_keyword(argument: Str, keyword: Str) -> Str? {
  if not argument.first_bytes(keyword.size).equals_no_case_ascii(keyword) { return none }
  argument[keyword.size..].trim_start()
}

fn parse_host_name(argument: Str) -> HostName { HostName.of(argument) else fail Cause.bad_argument }

// Splits text such as `<bo@far.test> SIZE=100` into its path and its parameters.
pub fn parse_path(text: Str) -> (Text, Text) {
  opened = text.strip_prefix("<") else fail Cause.bad_argument
  (path, rest) = opened.cut('>')
  parameters = rest else fail Cause.bad_argument
  if not parameters.is_empty() and not parameters.starts_with(" ") { fail Cause.bad_argument }
  (path, parameters)
}

// Checks MAIL's parameters, and returns the message's size if they give it.
fn declared_size(parameters: Str) -> Int? {
  var size: Int? = none
  for parameter in parameters.upper_ascii().words() {
    match parameter.cut('=') {
      ("SIZE", some(digits)) => size = digits.parse_digits(10) else fail Cause.bad_argument
      ("BODY", some("7BIT" | "8BITMIME")) => {}
      else => fail Cause.unknown_parameter
    }
  }

  size
}

// Nothing is routed by a sender's address, so it may have the characters, such as % and !, that
// would make a recipient's a way to relay.
pub fn parse_sender(path: Str) -> MailAddress {
  if path.is_empty() { return "" }

  mailbox = without_route(path)
  or_refuse(smtp.Address.parse_envelope(mailbox) else smtp.Address.any_local_part(mailbox))
}

pub fn parse_recipient(path: Str) -> MailAddress {
  mailbox = without_route(path)
  or_refuse(without_quotes(mailbox) else smtp.Address.parse_envelope(mailbox))
}

// "ann"@example.org is ann@example.org (RFC 5321, 4.1.2). Returns none if the address has no
// quotes, or can't do without them.
fn without_quotes(mailbox: Str) -> smtp.Address? {
  (local_part, domain) = mailbox.cut_last('@')
  quoted = try (try local_part.strip_prefix("\"")).strip_suffix("\"")
  var name = "", is_escaped = false
  for character in quoted.chars {
    is_escaped = character == '\\' and not is_escaped
    if not is_escaped { name.push_char(character) }
  }

  if is_escaped { return none }
  address = "{name}@{try domain}"

  // A tag can make a mailbox's name longer than the 64 bytes that `parse` takes.
  is_tagged = tag.strip(address) is some(bare) and smtp.Address.parse(bare) is not none
  if is_tagged { smtp.Address.parse_envelope(address) } else { smtp.Address.parse(address) }
}

// An old source route, as in <@relay.test:ann@example.org>, has to be accepted and ignored.
pub fn without_route(path: Str) -> Str {
  if path.starts_with("@") { path.cut(':').1 else fail Cause.bad_argument } else { path }
}

fn or_refuse(address: smtp.Address?) -> MailAddress {
  text = (address else fail Cause.bad_argument).as_str()
  MailAddress.of(text) else panic("an envelope address is short and printable")
}
