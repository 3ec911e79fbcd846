// Keeps each caller's incidents, for as long as they count.
import server/store
import ./origin { Caller }
import ./score { FadeTime, Incident, Score }

pub const max_callers = 500_000

// The last incident is the latest, so a history is spent once that one has faded.
type History { incidents: List<Incident> }
  claim every incident in @incidents { incident.at <= @incidents[@incidents.size - 1].at }

pub History is store.Row

data HistoryIndexes { latest: store.Index<Moment> }

HistoryIndexes is store.Indexes<Caller, History> {
  fn add_keys(edit self, _caller: Caller, history: History) {
    if history.incidents.last() is some(incident) { @latest.add(incident.at) }
  }
}

pub type Conduct {
  histories: store.Table<Caller, History, store.InMemory, HistoryIndexes> = store.Table(),
}

pub Conduct is store.Tables

pub fn Conduct.new() -> Conduct { Conduct {} }

// The terms that claims use.

pub spec fn Conduct.on_record(self, caller: Caller) -> List<Incident> {
  @histories.row(caller)?.incidents else []
}

pub spec fn Conduct.points(self, caller: Caller, fade: FadeTime, now: Moment) -> Int {
  @on_record(caller).sum(incident => incident.points(fade, now))
}

// **Recording.** An offence adds its full points to its own caller's score, unless it repeats a
// wrong address that still counts. Anyone else's record is as it was, or was dropped for `room`.
pub spec fn Conduct.has_added(
  self,
  was: Conduct,
  caller: Caller,
  incident: Incident,
  fade: FadeTime,
  room: Int,
) -> Bool {
  now = incident.at
  counting = was.on_record(caller).filter(earlier => earlier.counts_at(fade, now))
  if incident.address is not none and counting.any(earlier => earlier.address == incident.address) {
    return identical(self, was)
  }

  @on_record(caller) == counting + [incident]
    and @points(caller, fade, now) == was.points(caller, fade, now) + incident.offence.full_points
    and every other: Caller {
      other == caller
        or @on_record(other) == was.on_record(other)
        or (@on_record(other).is_empty() and was.histories.count_in(:all) >= room)
    }
}

pub fn Conduct.score(self, caller: Caller, fade: FadeTime, now: Moment) -> Score {
  claim result.total == @points(caller, fade, now)

  score.of(@incidents(caller), fade, now)
}

pub fn Conduct.record(
  edit self,
  caller: Caller,
  incident: Incident,
  fade: FadeTime,
  room: Int = max_callers,
) {
  claim @has_added(old self, caller, incident, fade, room)

  var incidents = @incidents(caller).filter(earlier => earlier.points(fade, incident.at) > 0)

  // A mailing list that keeps writing to someone who has left isn't guessing.
  if incident.address is not none
      and incidents.any(earlier => earlier.address == incident.address) {
    return
  }

  // In a flood, the caller who has behaved for longest is forgiven early.
  if @histories.size() >= room and not @histories.has(caller) {
    _ = @histories.remove_range_by(it => it.latest, :all, limit: 1)
  }

  incidents.push(incident)
  @histories.put(caller, History { incidents })
}

// The caller's record is gone, and everyone else's is as it was.
pub spec fn Conduct.has_cleared(self, was: Conduct, caller: Caller) -> Bool {
  @on_record(caller).is_empty()
    and every other: Caller { other == caller or @on_record(other) == was.on_record(other) }
}

pub fn Conduct.clear(edit self, caller: Caller) {
  claim @has_cleared(old self, caller)

  @histories.remove(caller)
}

// Tidying up forgives nothing that hasn't faded.
pub spec fn Conduct.is_tidied_from(self, was: Conduct, fade: FadeTime, now: Moment) -> Bool {
  every caller: Caller {
    @on_record(caller) == was.on_record(caller)
      or (@on_record(caller).is_empty()
        and every incident in was.on_record(caller) { now - incident.at >= fade })
  }
}

// Removes up to `limit` callers whose scores have faded away, and returns how many it removed.
pub fn Conduct.forget_expired(edit self, fade: FadeTime, now: Moment, limit: Size) -> Int {
  claim @is_tidied_from(old self, fade, now)

  faded = @histories.all_by(it => it.latest).before(now - fade).limit(limit).keys()
  for caller in faded { @histories.remove(caller) }
  faded.size
}

fn Conduct.incidents(self, caller: Caller) -> List<Incident> {
  @histories.get(caller)?.incidents else []
}
