// Keeps each refusal with the facts that decided it, so that it can be explained later, whatever
// has changed since. It never holds a line that the caller sent, which could be part of a message.
import addr { Addr }
import server/store
import ./command { HostName, MailAddress }
import ./origin
import ./quota { Quota }
import ./refusal { Cause }

const retention = 30 * 24h

// One flood can use up its network's quota, so a caller with fewer than `share` entries may go
// beyond it, as far as `ceiling`. That leaves room for the shares of all 256 addresses in a /24.
pub data Room {
  quota: Quota = Quota { per_network: 10_000, in_all: 500_000 },
  share: Int = 20,
  ceiling: Int = 16_000,
} where share > 0, quota.per_network <= ceiling

// As much as the caller had said of the mail that was refused.
pub data Mail { sender: MailAddress? = none, recipients: List<Text> = [] }

pub data Entry {
  at: Moment,
  address: Addr,
  hello: HostName?,
  mail: Mail,
  cause: Cause,
  tagged_mailboxes: List<Text> = [],  // whom its tagged recipients were for, as the list was then
}

// What to look for.
pub type Subject = anything | caller(Addr) | neighbours(Addr) | mail_address(Text)

data EntryIndexes {
  at: store.Index<Moment>,
  network: store.Index<origin.Network>,
  caller: store.Index<origin.Caller>,
  mail_address: store.Index<Text>,
}

EntryIndexes is store.Indexes<Text, Entry> {
  fn add_keys(edit self, _reference: Text, entry: Entry) {
    claim every key: origin.Caller {
      @caller.has(key) == ((old @caller).has(key) or key == origin.caller_at(entry.address))
    }

    claim every key: origin.Network {
      @network.has(key) == ((old @network).has(key) or key == origin.network_of(entry.address))
    }

    @at.add(entry.at)
    @network.add(origin.network_of(entry.address))
    @caller.add(origin.caller_at(entry.address))
    if entry.mail.sender is some(sender) { @mail_address.add(sender.lower_ascii()) }
    for recipient in entry.mail.recipients { @mail_address.add(recipient.lower_ascii()) }
    for mailbox in entry.tagged_mailboxes { @mail_address.add(mailbox) }
  }
}

// The key is the reference that the caller was given. Later references sort after earlier ones.
pub type Logbook { entries: store.Table<Text, Entry, store.InMemory, EntryIndexes> = store.Table() }
pub Logbook is store.Tables

pub fn Logbook.new() -> Logbook { Logbook {} }

// Whether a new refusal of this address may push out an entry. Another caller's goes only if the
// whole logbook is full, or their shared network has reached the ceiling.
spec fn Logbook.may_push_out(self, entry: Entry, address: Addr, room: Room) -> Bool {
  network = origin.network_of(address)
  in_network = min(@entries.rows_with(it => it.network, network).size(), 1 << 50)
  (origin.caller_at(entry.address) == origin.caller_at(address)
      and in_network >= room.quota.per_network)
    or (origin.network_of(entry.address) == network and in_network >= room.ceiling)
    or @entries.count_in(:all) >= room.quota.in_all
}

// The entry is on record, and so is every earlier one that it may not push out.
pub spec fn Logbook.has_added(
  self,
  was: Logbook,
  reference: Str,
  entry: Entry,
  room: Room,
) -> Bool {
  identical(@entries.row(reference), some(entry)) and every other: Text {
    if other != reference and was.entries.row(other) is some(earlier) {
      identical(@entries.row(other), some(earlier))
        or was.may_push_out(earlier, entry.address, room)
    }
  }
}

pub fn Logbook.add(edit self, reference: Str, take entry: Entry, room: Room = Room {}) {
  claim @has_added(old self, reference, old entry, room)

  if @entry_to_make_way(entry.address, room) is some(oldest) { @entries.remove(oldest) }
  @entries.insert(reference, entry)
}

// Returns the reference of the entry that has to go before this address can have another.
fn Logbook.entry_to_make_way(self, address: Addr, room: Room) -> Text? {
  caller = origin.caller_at(address)
  network = origin.network_of(address)
  in_network = @entries.count_by(it => it.network, network)
  oldest = if in_network >= room.quota.per_network
      and @entries.count_by(it => it.caller, caller) >= room.share {
    @entries.all_with_key(it => it.caller, caller).limit(1).keys()
  } else if in_network >= room.ceiling {
    @entries.all_with_key(it => it.network, network).limit(1).keys()
  } else if @entries.size() >= room.quota.in_all {
    @entries.all().limit(1).keys()
  } else {
    return none
  }

  oldest.first()
}

pub fn Logbook.get(self, reference: Str) -> Entry? { @entries.get(reference) }

// Returns the latest entries and their references, newest first.
pub fn Logbook.latest(self, subject: Subject, count: Int) -> List<(Text, Entry)> {
  match subject {
    :anything => @entries.all().reversed().limit(count).to_list()
    :caller(address) => @entries
      .all_with_key(it => it.caller, origin.caller_at(address))
      .reversed()
      .limit(count)
      .to_list()
    :neighbours(address) => @latest_of_neighbours(address, count)
    :mail_address(address) => @entries
      .all_with_key(it => it.mail_address, address.lower_ascii())
      .reversed()
      .limit(count)
      .to_list()
  }
}

fn Logbook.latest_of_neighbours(self, address: Addr, count: Int) -> List<(Text, Entry)> {
  caller = origin.caller_at(address)
  var found = List<(Text, Entry)>()
  for row in @entries.all_with_key(it => it.network, origin.network_of(address)).reversed() {
    if found.size >= count { break }
    if origin.caller_at(row.value().address) != caller { found.push((row.key(), row.value())) }
  }

  found
}

// Tidying up keeps each refusal for 30 days.
pub spec fn Logbook.is_tidied_from(self, was: Logbook, now: Moment) -> Bool {
  every reference: Text {
    if was.entries.row(reference) is some(entry) and now - entry.at <= 720h {
      identical(@entries.row(reference), some(entry))
    }
  }
}

// Removes up to `limit` old entries, and returns how many it removed.
pub fn Logbook.forget_expired(edit self, now: Moment, limit: Size) -> Int {
  claim @is_tidied_from(old self, now)

  var removed = 0
  for reference in @entries.all_by(it => it.at).limit(limit).keys() {
    entry = @entries.get(reference) else panic("the index lists each entry once")
    if now - entry.at <= retention { break }
    @entries.remove(reference)
    removed += 1
  }

  removed
}
