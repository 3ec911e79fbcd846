// A message that has all of its 100 recipients, or nearly.
import server/scenarios { move_clock }
import ./helpers {
  Quoting, Synonym, barge_in, begin_mail, code, deliver, operate, say, score_now, spooled_for,
  wait_until_due, with_server,
}

with scenarios

// Names these recipients at once, and returns the reply to each.
fn name_all(connection: Str, names: [Text]) -> List<Text> {
  commands = names.map(name => "RCPT TO:<{name}@example.org>")
  say(connection, commands.join("\r\n")).lines().map(reply => copy reply)
}

fn tags(count: Size) -> List<Text> { List.filled_by(count, n => "ann+{n}") }

test "a full message takes a repeated recipient, and no other" {
  with_server(() => {
    wait_until_due()
    begin_mail("bo")
    replies = name_all("bo", tags(100) + ["Ann+0", `"ann+1"`, "ann+100", "cy", "gone1"])
    expect replies.map(reply => code(reply))
      == List<Text>.filled(102, "250") + List<Text>.filled(3, "452")
    deliver("bo")
    expect spooled_for() == tags(100).map(name => "{name}@example.org") and score_now() == 0
  })
}

// What may happen while a message is open.
type Upset = nothing | blocked | shut_out | forgotten

// A recipient near either end of the hundred, or just beyond them.
data Naming { tag: Int, is_upper: Bool, quoting: Quoting } where -2 <= tag < 2
type Namings = List<Naming> where 1 <= it.size <= 4

test "only a new recipient after the 100th gets 452, and the spool has just those who got 250" (
  namings: Namings,
  upset: Upset,
  is_full: Bool,
) {
  with_server("--remember 48h", () => {
    wait_until_due()
    begin_mail("bo")
    var accepted = tags(if is_full { 100 } else { 99 })
    expect name_all("bo", accepted).all(reply => code(reply) == "250")
    usual: Str = match upset {
      :nothing => "250"
      :blocked => {
        _ = operate("block --from far.test")
        "550"
      }
      :shut_out => {
        for _ in 0..2 { _ = barge_in() }
        "421"
      }
      :forgotten => {
        move_clock(49h)
        "451"
      }
    }

    for naming in namings {
      name = "ann+{naming.tag.floor_mod(101)}"
      synonym = Synonym {
        route: :direct,
        quoting: naming.quoting,
        is_upper: naming.is_upper,
        has_brackets: true,
      }

      reply = code(say("bo", "RCPT TO:{synonym.of(name)}"))
      expect reply == if accepted.size == 100 and not accepted.has(name) { "452" } else { usual }
      if reply == "421" { return }
      if reply == "250" { accepted.push_unique(name) }
    }

    deliver("bo")
    expect spooled_for() == accepted.map(name => "{name}@example.org")
  })
}
