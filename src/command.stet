// Parses the commands of SMTP (RFC 5321).
import smtp
import ./refusal { Cause }

// These go into replies, headers and the operator's terminal, so they can't hold a control
// character.
pub type HostName = Text where 1 <= it.size <= 255 and it.bytes.all(c => is_host_byte(c))
pub type MailAddress = Text where it.size <= 254 and it.bytes.all(c => c is ' '..='~')

pub type Command =
  | hello(name: HostName)
  | mail(sender: MailAddress)  // The sender of a bounce is empty.
  | recipient(address: MailAddress)
  | data
  | reset
  | noop
  | quit

// This is looser than the standard, since many honest servers have an odd name.
fn is_host_byte(c: u8) -> Bool {
  c is 'a'..='z' | 'A'..='Z' | '0'..='9' | '.' | '-' | '_' | ':' | '[' | ']'
}

pub fn parse(line: [u8]) -> Command {
  (verb, rest) = (line.utf8() else fail Cause.unknown_command).trim().cut(' ')
  argument = (rest else "").trim()
  match verb.upper_ascii() {
    "HELO" | "EHLO" => :hello(HostName.of(argument) else fail Cause.bad_argument)
    "MAIL" => :mail(parse_path(argument, "FROM:"))
    "RCPT" => {
      address = parse_path(argument, "TO:")
      if address.is_empty() { fail Cause.bad_argument }
      :recipient(address)
    }
    "DATA" => :data
    "RSET" => :reset
    "NOOP" => :noop
    "QUIT" => :quit
    else => fail Cause.unknown_command
  }
}

// Returns the address in an argument such as `TO:<ann@example.org>`.
fn parse_path(argument: Str, keyword: Str) -> MailAddress {
  if not argument.first_bytes(keyword.size).equals_no_case_ascii(keyword) {
    fail Cause.bad_argument
  }

  opened = argument[keyword.size..].trim_start().strip_prefix("<") else fail Cause.bad_argument
  (path, parameters) = opened.cut('>')
  if parameters != "" { fail Cause.bad_argument }
  if path.is_empty() { return "" }

  // An old source route, as in <@relay.test:ann@example.org>, has to be accepted and ignored.
  mailbox = if path.starts_with("@") { path.cut(':').1 else fail Cause.bad_argument } else { path }
  address = smtp.Address.parse_envelope(mailbox) else fail Cause.bad_argument
  MailAddress.of(address.as_str()) else panic("an envelope address is short and printable")
}
