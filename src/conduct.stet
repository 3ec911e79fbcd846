// Keeps each caller's incidents, for as long as they count.
import server/store
import ./origin { Caller }
import ./score { FadeTime, Incident, Score }

data History { incidents: List<Incident> }

pub type Conduct { histories: store.Table<Caller, History> = store.Table() }
pub Conduct is store.Tables

pub fn Conduct.new() -> Conduct { Conduct {} }

pub fn Conduct.score(self, caller: Caller, fade: FadeTime, now: Moment) -> Score {
  score.of(@incidents(caller), fade, now)
}

pub fn Conduct.record(edit self, caller: Caller, take incident: Incident, fade: FadeTime) {
  var incidents = @incidents(caller).filter(earlier => earlier.points(fade, incident.at) > 0)

  // A mailing list that keeps writing to someone who has left isn't guessing.
  if incident.address is not none
      and incidents.any(earlier => earlier.address == incident.address) {
    return
  }

  incidents.push(incident)
  @histories.put(caller, History { incidents })
}

fn Conduct.incidents(self, caller: Caller) -> List<Incident> {
  @histories.get(caller)?.incidents else []
}
