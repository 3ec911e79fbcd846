// Scores a caller's conduct. Each offence starts at its full points, and fades in a straight line
// to nothing.
import server/store

type FullPoints = Int where 1 <= it <= 100

pub table Offence | full_points: FullPoints | description: Str {
  talked_early    | 60                      | "talked before the greeting"
  used_our_name   | 30                      | "introduced itself with our name"
  tried_to_relay  | 25                      | "tried to relay to another domain"
  skipped_hello   | 20                      | "sent MAIL without HELO or EHLO"
  guessed_address | 10                      | "guessed at an address"
  garbled_command | 10                      | "sent something that isn't a command"
}

// How long an offence takes to fade away.
pub type FadeTime = Duration where it >= 1s

// `address` is the recipient that the offence was about, if there was one.
pub data Incident { offence: Offence, at: Moment, address: Text? = none }

// All of a caller's incidents of one kind.
pub data Reason { offence: Offence, count: Int, points: Int }

pub type Score { pub readonly total: Int, pub readonly reasons: List<Reason> }
  // **Adding up.** No score exists whose reasons don't add up to it exactly.
  claim @total == @reasons.sum(reason => reason.points)

pub Score is store.Row

pub spec fn Incident.counts_at(self, fade: FadeTime, now: Moment) -> Bool {
  @at <= now and now - @at < fade
}

// What the incident counts for now, rounded up. One that's dated in the future counts for nothing,
// or a clock that was once wrong could shut a caller out for years.
pub fn Incident.points(self, fade: FadeTime, now: Moment) -> Int {
  claim 0 <= result <= @offence.full_points
  claim if now == @at { result == @offence.full_points }
  claim (result > 0) == @counts_at(fade, now)

  // It's the same part of its full points as the time that's left is of the fade time.
  spec scaled = @offence.full_points * (fade.micros() - (now - @at).micros())
  claim if result > 0 {
    (result - 1) * fade.micros() < scaled <= result * fade.micros()
  }

  if now < @at or now - @at >= fade { return 0 }
  left = fade - (now - @at)
  @offence.full_points.mul_div(left.micros(), fade.micros(), :up) else never
}

// Rounding happens once for each incident, before anything is added up, so no point can go missing
// between the reasons and the total.
pub fn of(incidents: [Incident], fade: FadeTime, now: Moment) -> Score {
  claim result.total == incidents.sum(incident => incident.points(fade, now))

  var reasons = List<Reason>()
  for incident in incidents {
    points = incident.points(fade, now)
    if points == 0 { continue }
    if reasons.find_where(reason => reason.offence == incident.offence) is some(index) {
      reasons[index].count += 1
      reasons[index].points += points
    } else {
      reasons.push(Reason { offence: incident.offence, count: 1, points })
    }
  }

  Score { total: reasons.sum(reason => reason.points), reasons }
}

// **Fading.** With no new incident, a score never rises.
pub proof fn never_rises(incidents: [Incident], fade: FadeTime, now: Moment, later: Moment) {
  require now <= later, every incident in incidents { incident.at <= now }
  claim of(incidents, fade, later).total <= of(incidents, fade, now).total
}

// It's gone once the fade time has passed since the last incident.
pub proof fn fades_away(incidents: [Incident], fade: FadeTime, now: Moment) {
  require every incident in incidents { now - incident.at >= fade }
  claim of(incidents, fade, now).total == 0
}
