// The addresses that the gate takes mail for.
import smtp
import ./mail_address { domain_of }
import ./tag

// Only `Mailboxes.look_up` makes one of these, so mail can't be accepted for anything else.
pub type Mailbox { pub readonly address: Text }

pub type Lookup = found(Mailbox) | no_such_mailbox | other_domain

// Everything in here is in lower case.
pub type Mailboxes { addresses: Set<Text>, domains: Set<Text> }

pub type InvalidList = not_an_address(line_number: Int) | empty

// Reads a list with an address on each line. Blank lines and those that start with # are skipped.
pub fn parse(text: Str) -> Mailboxes {
  // RFC 5321 says that postmaster has to work, both alone and in each domain.
  var addresses = Set<Text>(), domains = Set<Text>()
  addresses.add("postmaster")
  for index, line in text.lines() {
    entry = line.trim().lower_ascii()
    if entry.is_empty() or entry.starts_with("#") { continue }
    if smtp.Address.parse(entry) is none { fail InvalidList.not_an_address(index + 1) }
    domain = domain_of(entry) else panic("an address has a domain")
    addresses.add(entry)
    addresses.add("postmaster@{domain}")
    domains.add(domain)
  }

  if domains.is_empty() { fail InvalidList.empty }
  Mailboxes { addresses, domains }
}

// Whom the mail is for: a tagged address's mailbox, or else the whole address, right or wrong.
pub spec fn Mailboxes.addressee(self, recipient: Str) -> Text {
  claim result.lower_ascii() == result

  address = recipient.lower_ascii()
  if not @addresses.has(address) and tag.strip(address) is some(bare) and @addresses.has(bare) {
    bare
  } else {
    address
  }
}

// The recipient is in one of our domains, and its mail is for no mailbox.
pub spec fn Mailboxes.is_missing(self, recipient: Str) -> Bool {
  not @addresses.has(@addressee(recipient))
    and recipient.lower_ascii().cut_last('@').1 is some(domain)
    and @domains.has(domain)
}

pub fn Mailboxes.look_up(self, recipient: Str) -> Lookup {
  claim (result is :found(_)) == @addresses.has(@addressee(recipient))
  claim if result is :found(mailbox) { mailbox.address == @addressee(recipient) }

  address = recipient.lower_ascii()
  if @addresses.has(address) { return :found(Mailbox { address }) }
  if tag.strip(address) is some(bare) and @addresses.has(bare) {
    return :found(Mailbox { address: bare })
  }

  if domain_of(address) is some(domain) and not @domains.has(domain) { return :other_domain }
  :no_such_mailbox
}

// Returns the mailboxes that these recipients reach by a tag, each once.
pub fn Mailboxes.reached_by_tag(self, recipients: [Text]) -> List<Text> {
  var reached = List<Text>()
  for recipient in recipients {
    if @look_up(recipient) is :found(mailbox) and mailbox.address != recipient.lower_ascii() {
      reached.push_unique(mailbox.address)
    }
  }

  reached
}
