// The server is compared with a plain model of the greylist.
//
// The claims hold for whatever times and addresses they're given. This checks that the server gives
// them its options, its clock and its caller's own words, and saves what they decide.
import server/scenarios { close, move_clock, power_loss, start }
import ./helpers { attempt, begin_mail, code, explain, reference_in, say, with_server }

with scenarios

type Sender = bo | eve
type Name = ann | cy | di | ed

type Step =
  | call(Sender, Name, Tag)
  | call_everyone(Sender, Tag)
  | guess(Sender)
  | pass(Gap)
  | restart

type Steps = List<Step> where it.size <= 12

table Tag | suffix: Str {
  bare    | ""
  empty   | "+"
  shoes   | "+shoes"
  hats    | "+Hats"
}

table Gap   | minutes: Int {
  early     | 20
  in_time   | 40
  late      | 140
  forgotten | 280
}

// What README.md says, for --delay 30m --window 130m --remember 270m. Every gap is a multiple of
// 20 minutes, so the seconds that a call takes never decide anything. Nor does a tag.
data Model {
  now: Int = 0,
  waiting: Map<(Sender, Name), Int> = Map(),
  known: Map<(Sender, Name), Int> = Map(),
}

fn Model.call(edit self, sender: Sender, name: Name) -> Text {
  remembered = Name.all.filter(to => @known.get((sender, to)) is some(last) and @now - last <= 270)
  waited = @now - (@waiting.get((sender, name)) else -999)
  if remembered.has(name) or remembered.size >= 3 or 30 <= waited <= 130 {
    @waiting.swap_remove((sender, name))
    @known[(sender, name)] = @now
    return "250"
  }

  if waited > 130 { @waiting[(sender, name)] = @now }
  "451"
}

fn compare_with_model(steps: [Step]) {
  list = Name.all.map(name => "{name}@example.org").join("\n")
  with_server("--delay 30m --window 130m --remember 270m", list, () => {
    var model = Model {}
    for step in steps {
      match step {
        :call(sender, name, tag) => model.compare(sender, [name], tag)
        :call_everyone(sender, tag) => model.compare(sender, Name.all, tag)
        :guess(sender) => model.compare_guess(sender)
        :pass(gap) => {
          move_clock(1m * gap.minutes)
          model.now += gap.minutes
        }
        :restart => {
          power_loss()
          start([])
        }
      }
    }
  })
}

fn Model.compare(edit self, sender: Sender, names: [Name], tag: Tag) {
  begin_mail("caller", "{sender}@far.test")
  for name in names {
    expect code(say("caller", "RCPT TO:<{name}{tag.suffix}@example.org>")) == @call(sender, name)
  }

  close("caller")
}

// Both senders are at one domain, so either is excused while either is known.
fn Model.compare_guess(self, sender: Sender) {
  reply = attempt("gone@example.org", "{sender}@far.test")
  expect code(reply) == "550"
  is_excused = @known.any((_, last) => @now - last <= 270)
  expect explain(reference_in(reply)).contains("cost no points") == is_excused
}

test "the server agrees with a plain model of the greylist" (steps: Steps) {
  compare_with_model(steps)
}

test "the server agrees with the model about a regular sender, and about each option's limit" {
  first_calls: List<Step> = [
    :call(:bo, :ann, :bare),
    :call(:bo, :cy, :bare),
    :call(:bo, :di, :bare),
  ]
  later: List<Step> = [
    :restart,
    :pass(each(Gap.all)),
    :call(:bo, :ed, :bare),
    :call_everyone(:eve, :bare),
  ]
  compare_with_model(first_calls + [:pass(each(Gap.all))] + first_calls + later)
}

test "the server agrees with the model about when a wrong address is excused" {
  first: List<Step> = [
    :call(:bo, :ann, :bare),
    :pass(:in_time),
    :guess(:bo),
    :call(:bo, :ann, :bare),
  ]
  compare_with_model(
    first + [:pass(each(Gap.all)), :restart, :guess(:eve), :call(:eve, :ann, :bare)]
  )
}

test "the server agrees with the model about a sender who changes its tags" {
  names: List<Name> = [:ann, :cy, each(:ann, :di)]
  first: List<Step> = names.map(name => Step.call(:bo, name, :shoes))
  retries = List.filled_by(3, i => Step.call(:bo, names[i], Tag.all[i]))
  compare_with_model(
    first + [:restart, :pass(each(Gap.all))] + retries + [:call_everyone(:bo, :hats)]
  )
}
