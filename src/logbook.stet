// Keeps each refusal with the facts that decided it, so that it can be explained later, whatever
// has changed since. It never holds a line that the caller sent, which could be part of a message.
import addr { Addr }
import server/store
import ./command { HostName }
import ./filing { Mail }
import ./origin
import ./quota { Room, as_counted, room_for_refusals }
import ./refusal { Cause }

const retention = 30 * 24h

// How much weight one change removes. Callers wait for it, and a full store only takes a small one.
// This is twice the largest entry, so a logbook that's too heavy gets lighter with each refusal.
const trim_weight = 256 << 10

// Estimates of the bytes that an entry takes, apart from its texts. They're meant to be high, since
// a logbook that's heavier than it seems could crowd out the waits. Measured by hand, an entry with
// no address took about 185 bytes, and each address of 30 bytes added about 75.
const entry_overhead = 250   // its row, its reference, and its place in each of the other indexes
const address_overhead = 50  // a place in the row's list, and one in the index of addresses
const reason_size = 24       // one reason for a score, which is three 8-byte words

pub data Entry {
  at: Moment,
  address: Addr,
  hello: HostName?,
  mail: Mail,
  cause: Cause,
  tagged_mailboxes: List<Text> = [],  // whom its tagged recipients were for, as the list was then
}

// About how many bytes of memory it takes, apart from its mail addresses.
fn Entry.base_weight(self) -> Size {
  cause = match @cause {
    :stale_address(text) | :blocked(text) | :excused_by(text) => text.size
    :bad_conduct(score, _) => reason_size * score.reasons.size
    else => 0
  }

  entry_overhead + (@hello?.size else 0) + cause
}

// An address is both in the row and in an index.
fn weight_of_address(address: Str) -> Size { address_overhead + 2 * address.size }

// What to look for. A mail address may be in any spelling.
pub type Subject = anything | caller(Addr) | neighbours(Addr) | mail_address(Text)

data EntryIndexes {
  at: store.Index<Moment>,
  network: store.Index<origin.Network>,
  caller: store.Index<origin.Caller>,
  mail_address: store.Index<Text>,
  weight: store.Index<Int>,  // Every entry has the key 0, so that it has the total.
}

EntryIndexes is store.Indexes<Text, Entry> {
  fn add_keys(edit self, _reference: Text, entry: Entry) {
    claim every key: origin.Caller {
      @caller.has(key) == ((old @caller).has(key) or key == origin.caller_at(entry.address))
    }

    claim every key: origin.Network {
      @network.has(key) == ((old @network).has(key) or key == origin.network_of(entry.address))
    }

    @at.add(entry.at)
    @network.add(origin.network_of(entry.address))
    @caller.add(origin.caller_at(entry.address))

    var weight = entry.base_weight()
    for address in filing.keys_of(entry.mail, entry.tagged_mailboxes) {
      @mail_address.add(address)
      weight += weight_of_address(address)
    }

    @weight.add_amount(0, weight)
  }
}

// The key is the reference that the caller was given. Later references sort after earlier ones.
pub type Logbook { entries: store.Table<Text, Entry, store.InMemory, EntryIndexes> = store.Table() }
pub Logbook is store.Tables

pub fn Logbook.new() -> Logbook { Logbook {} }

// About how many bytes of memory it takes.
pub fn Logbook.weight(self) -> Size { @entries.sum_by(it => it.weight, 0) }

// Whether a new refusal of this address may push out an entry. Another caller's goes only if the
// whole logbook is full, by count or by weight, or their shared network has reached the ceiling.
spec fn Logbook.may_push_out(self, entry: Entry, address: Addr, bytes: Size, room: Room) -> Bool {
  network = origin.network_of(address)
  in_network = as_counted(@entries.rows_with(it => it.network, network).size())
  (origin.caller_at(entry.address) == origin.caller_at(address)
      and in_network >= room.quota.per_network)
    or (origin.network_of(entry.address) == network and in_network >= room.ceiling.per_network)
    or @entries.count_in(:all) >= room.ceiling.in_all
    or @weight() > bytes
}

// The entry is on record, and so is every earlier one that it may not push out.
pub spec fn Logbook.has_added(
  self,
  was: Logbook,
  reference: Str,
  entry: Entry,
  bytes: Size,
  room: Room,
) -> Bool {
  identical(@entries.row(reference), some(entry)) and every other: Text {
    if other != reference and was.entries.row(other) is some(earlier) {
      identical(@entries.row(other), some(earlier))
        or was.may_push_out(earlier, entry.address, bytes, room)
    }
  }
}

// `bytes` is what the entries may weigh, apart from this one.
pub fn Logbook.add(
  edit self,
  reference: Str,
  take entry: Entry,
  bytes: Size = Size.largest(),
  room: Room = room_for_refusals,
) {
  claim @has_added(old self, reference, old entry, bytes, room)

  _ = @trim(bytes)
  if @entry_to_make_way(entry.address, room) is some(oldest) { @entries.remove(oldest) }
  @entries.insert(reference, entry)
}

// Removes a batch of the oldest entries, or just enough for the rest to weigh no more than `bytes`.
// Returns whether they still weigh more.
pub fn Logbook.trim(edit self, bytes: Size) -> Bool {
  claim result == (@weight() > bytes)
  claim @weight() <= max(bytes, (old self).weight() - trim_weight)
  claim if (old self).weight() <= bytes { identical(self, old self) }

  target = max(bytes, @weight() - trim_weight)
  while @weight() > target { _ = @entries.remove_range(:all, limit: 1) }
  @weight() > bytes
}

// Returns the reference of the entry that has to go before this address can have another.
fn Logbook.entry_to_make_way(self, address: Addr, room: Room) -> Text? {
  caller = origin.caller_at(address)
  network = origin.network_of(address)
  in_network = @entries.count_by(it => it.network, network)
  oldest = if in_network >= room.quota.per_network
      and @entries.count_by(it => it.caller, caller) >= room.share {
    @entries.all_with_key(it => it.caller, caller).limit(1).keys()
  } else if in_network >= room.ceiling.per_network {
    @entries.all_with_key(it => it.network, network).limit(1).keys()
  } else if @entries.size() >= room.ceiling.in_all {
    @entries.all().limit(1).keys()
  } else {
    return none
  }

  oldest.first()
}

pub fn Logbook.get(self, reference: Str) -> Entry? { @entries.get(reference) }

// Returns the latest entries and their references, newest first.
pub fn Logbook.latest(self, subject: Subject, count: Int) -> List<(Text, Entry)> {
  match subject {
    :anything => @entries.all().reversed().limit(count).to_list()
    :caller(address) => @entries
      .all_with_key(it => it.caller, origin.caller_at(address))
      .reversed()
      .limit(count)
      .to_list()
    :neighbours(address) => @latest_of_neighbours(address, count)
    :mail_address(question) => @latest_with_any(filing.keys_for(question), count)
  }
}

fn Logbook.latest_with_any(self, keys: [Text], count: Int) -> List<(Text, Entry)> {
  var references = keys.flat_map(key => {
    @entries.all_with_key(it => it.mail_address, key).reversed().limit(count).keys()
  })

  references.sort()
  references.dedup()
  @entries.get_all(references.reversed().first_items(count))
}

fn Logbook.latest_of_neighbours(self, address: Addr, count: Int) -> List<(Text, Entry)> {
  caller = origin.caller_at(address)
  var found = List<(Text, Entry)>()
  for row in @entries.all_with_key(it => it.network, origin.network_of(address)).reversed() {
    if found.size >= count { break }
    if origin.caller_at(row.value().address) != caller { found.push((row.key(), row.value())) }
  }

  found
}

// Tidying up keeps each refusal for 30 days.
pub spec fn Logbook.is_tidied_from(self, was: Logbook, now: Moment) -> Bool {
  every reference: Text {
    if was.entries.row(reference) is some(entry) and now - entry.at <= 720h {
      identical(@entries.row(reference), some(entry))
    }
  }
}

// Removes up to `limit` old entries, and returns how many it removed.
pub fn Logbook.forget_expired(edit self, now: Moment, limit: Size) -> Int {
  claim @is_tidied_from(old self, now)

  var removed = 0
  for reference in @entries.all_by(it => it.at).limit(limit).keys() {
    entry = @entries.get(reference) else panic("the index lists each entry once")
    if now - entry.at <= retention { break }
    @entries.remove(reference)
    removed += 1
  }

  removed
}
