// Both ends of the operator's socket. It's a Unix socket that answers only the gate's own user and
// root.
//
// A request is one line. For `explain` that's how many refusals to list, a space and the question,
// and for anything else it's an Order in JSON. The reply is the line `denied` or `missing`, or
// `failed` and a reason, or else a line with the answer's size in bytes and then the answer.
import addr { Addr }
import error
import json { Json }
import net
import sockets { Sockets }
import unix { Process }
import server/listener { Connection }
import server/rules as store_rules
import ./command
import ./draft { Draft, Flaw }
import ./explain
import ./gate
import ./policy { Policy }
import ./rule
import ./rulebook { max_rules }
import ./state { database, now }

pub type Count = Int where 1 <= it <= 10_000

// The longest question is an address as a caller wrote it, which may fill a command.
pub type Question = Text where it.size <= command.max_size and not it.has_controls()

pub type Change = add_rule(Draft) | revoke(Int) | pardon(Addr)
pub type Order = change(Change) | list_rules
Order is Json

pub data Declined { reason: Text }

const max_line_size = 4_096      // room for the longest question or rule
const max_answer_size = 1 << 40  // the most that one read may ask for

pub const options: listener.Options = listener.Options { max_connections: 16, shutdown_timeout: 4s }

pub fn handle_connection(edit connection: Connection, policy: Policy) {
  if not is_operator(connection.socket) { return connection.send("denied\n") }
  connection.mark_idle()
  line = connection.read_line(max_line_size).utf8_lossy()
  if json.try_decode<Order>(line) is some(order) {
    return connection.send(reply_to_order(order, policy))
  }

  (digits, question) = line.cut(' ')
  count = Count.of(digits.to_int() else return) else return
  match explain.answer(database.state(), policy, question else return, count, now) {
    some(answer) => connection.send(with_size(answer))
    none => connection.send("missing\n")
  }
}

fn with_size(answer: Str) -> Text { "{answer.size}\n{answer}" }

fn reply_to_order(order: Order, policy: Policy) -> Text {
  answer = match order {
    :list_rules => rule.lines(database.state().rulebook.in_force(now()))
    :change(change) => carry_out(change, policy) catch e {
      reason: Text = match e {
        Flaw(flaw) => flaw.message
        Declined(declined) => declined.reason
        error.Error(failure) => report_unsaved(failure)
      }

      return "failed {reason}\n"
    }
  }

  with_size(answer)
}

// Returns the answer once the change is on disk.
pub fn carry_out(change: Change, policy: Policy) -> Text {
  database.change(store_rules.no_caller(), (state, tx) => {
    tx.allow_when_full()  // A flood that has filled the gate is when the operator has to act.
    match change {
      :add_rule(draft) => {
        added = gate.add_rule(edit state, draft.terms(policy.mailboxes, tx.now), tx.now)
          else fail Declined { reason: "{max_rules.with_commas()} rules are in force already" }
        added.line()
      }
      :revoke(number) => {
        if not gate.revoke_rule(edit state, number, tx.now) {
          fail Declined { reason: "rule {number} isn't in force" }
        }

        ""
      }
      :pardon(address) => {
        points = gate.pardon(edit state, policy, address, tx.now)
        "Cleared {points.with_noun("point", "points")}."
      }
    }
  })
}

// Logs the failure, and returns what to tell the operator.
fn report_unsaved(failure: error.Error) -> Text {
  Log.line("can't save the operator's change: {failure}")
  outcome = if failure.had_no_effect() { "nothing has changed" } else { "it may still take effect" }
  "the gate couldn't save that, and {outcome}. Its log has the error"
}

// The socket's mode comes from the umask, so that can't be relied on to keep other users out.
fn is_operator(socket: net.Conn) -> Bool {
  Sockets.peer_credentials(socket) is :known(peer)
    and (peer.user == Process.user() or peer.user == 0)
}

pub fn send_goodbye(_socket: net.Conn, _reason: listener.EndReason) {}

// Asks the running gate, and returns its answer.
pub fn ask(path: Path, question: Question, count: Count) -> Text {
  exchange(path, "{count} {question}")
}

// Gives the running gate an order, and returns its answer.
pub fn tell(path: Path, order: Order) -> Text {
  exchange(path, json.encode(order)) catch listener.EndReason(reason) {
    fail error.other("the gate didn't answer, and may or may not have done that: {reason}")
  }
}

fn exchange(path: Path, request: Str) -> Text {
  socket = net.connect_at(path) catch e { fail error.other("can't reach a running gate: {e}") }

  var connection = listener.wrap_outgoing(socket.id(), 30s)
  connection.send("{request}\n")
  header = connection.read_line(max_line_size)
  if header == "denied" {
    fail error.other("only the gate's own user and root may ask")
  }

  if header == "missing" {
    fail error.other("no refusal with that reference or address is on record")
  }

  if header.strip_prefix("failed ") is some(reason) { fail error.other("{reason.utf8_lossy()}") }

  size = header.parse_digits_max(10, max_answer_size)
    else fail error.other("the gate's reply is malformed")
  connection.read_exact(size).utf8_lossy()
}
