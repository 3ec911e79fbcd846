// Both ends of the operator's socket. It's a Unix socket that answers only the gate's own user and
// root.
//
// A request is one line: how many refusals to list, a space and the question. The reply is the line
// `denied` or `missing`, or else a line with the answer's size in bytes and then the answer.
import error
import net
import sockets { Sockets }
import unix { Process }
import server/listener { Connection }
import ./explain
import ./policy { Policy }
import ./state { database }

pub type Count = Int where 1 <= it <= 10_000

// The longest question is a mail address in angle brackets.
pub type Question = Text where it.size <= 256 and not it.has_controls()

const max_line_size = 300
const max_answer_size = 1 << 40  // the most that one read may ask for

pub const options: listener.Options = listener.Options { max_connections: 16, shutdown_timeout: 4s }

pub fn handle_connection(edit connection: Connection, policy: Policy) {
  if not is_operator(connection.socket) { return connection.send("denied\n") }
  connection.mark_idle()
  line = connection.read_line(max_line_size).utf8_lossy()
  (digits, question) = line.cut(' ')
  count = Count.of(digits.to_int() else return) else return
  match explain.answer(database.state(), policy, question else return, count, Clock.now()) {
    some(answer) => connection.send("{answer.size}\n{answer}")
    none => connection.send("missing\n")
  }
}

// The socket's mode comes from the umask, so that can't be relied on to keep other users out.
fn is_operator(socket: net.Conn) -> Bool {
  Sockets.peer_credentials(socket) is :known(peer)
    and (peer.user == Process.user() or peer.user == 0)
}

pub fn send_goodbye(_socket: net.Conn, _reason: listener.EndReason) {}

// Asks the running gate, and returns its answer.
pub fn ask(path: Path, question: Question, count: Count) -> Text {
  socket = net.connect_at(path) catch e { fail error.other("can't reach a running gate: {e}") }

  var connection = listener.wrap_outgoing(socket.id(), 30s)
  connection.send("{count} {question}\n")
  header = connection.read_line(max_line_size)
  if header == "denied" {
    fail error.other("only the gate's own user and root may ask")
  }

  if header == "missing" {
    fail error.other("no refusal with that reference or address is on record")
  }

  size = header.parse_digits_max(10, max_answer_size)
    else fail error.other("the gate's reply is malformed")
  connection.read_exact(size).utf8_lossy()
}
