// Keeps each caller's incidents, for as long as they count.
import server/store
import ./origin { Caller }
import ./score { FadeTime, Incident, Score }

const max_callers = 500_000

// The oldest incident comes first.
data History { incidents: List<Incident> }

data HistoryIndexes { latest: store.Index<Moment> }

HistoryIndexes is store.Indexes<Caller, History> {
  fn add_keys(edit self, _caller: Caller, history: History) {
    if history.incidents.last() is some(incident) { @latest.add(incident.at) }
  }
}

pub type Conduct {
  histories: store.Table<Caller, History, store.InMemory, HistoryIndexes> = store.Table(),
}

pub Conduct is store.Tables

pub fn Conduct.new() -> Conduct { Conduct {} }

pub fn Conduct.score(self, caller: Caller, fade: FadeTime, now: Moment) -> Score {
  score.of(@incidents(caller), fade, now)
}

pub fn Conduct.record(
  edit self,
  caller: Caller,
  take incident: Incident,
  fade: FadeTime,
  room: Int = max_callers,
) {
  var incidents = @incidents(caller).filter(earlier => earlier.points(fade, incident.at) > 0)

  // A mailing list that keeps writing to someone who has left isn't guessing.
  if incident.address is not none
      and incidents.any(earlier => earlier.address == incident.address) {
    return
  }

  // In a flood, the caller who has behaved for longest is forgiven early.
  if @histories.size() >= room and not @histories.has(caller) {
    _ = @histories.remove_range_by(it => it.latest, :all, limit: 1)
  }

  incidents.push(incident)
  @histories.put(caller, History { incidents })
}

// Removes up to `limit` callers whose scores have faded away, and returns how many it removed.
pub fn Conduct.forget_expired(edit self, fade: FadeTime, now: Moment, limit: Size) -> Int {
  @histories.remove_range_by(it => it.latest, :before(now - fade), limit).size
}

fn Conduct.incidents(self, caller: Caller) -> List<Incident> {
  @histories.get(caller)?.incidents else []
}
