// An SMTP gate that greylists strangers. README.md says how to run it.
import addr { Addr, Net }
import cli
import io
import net
import settings
import system
import tasks
import server/listener
import server/saved_state
import ./command { HostName, MailAddress }
import ./draft { Domain, Draft, Note }
import ./greylist { Timing }
import ./mailboxes { Mailboxes }
import ./operator
import ./policy { Policy, ScoreLimit }
import ./rule { Effect }
import ./score { FadeTime }
import ./spool
import ./state { database }
import ./sweeper
import ./talk

// promises.stet reasons about every kind of change to the store, so a new one belongs there too.
claim never uses saved_state.Database.change except [
  talk.admit,
  talk.Session.charge,
  talk.Session.refuse,
  sweeper.sweep_batch,
  sweeper.trim_logbook,
  operator.carry_out,
  state.now,  // It edits nothing.
]

// The store's time stands still when the machine's clock steps back a little, so nothing may be
// judged by the clock itself. A message is only dated by it.
claim never uses Clock.now except [
  saved_state.Database.open_in,
  saved_state.Database.attend,
  saved_state.Database.change,
  spool.save,
  state.now,
]

type MessageSize = Int where it > 0
type Pause = Duration where 0s < it < 5m  // A caller gives up on a greeting after five minutes.

data ServeOptions {
  listen: net.Address,                 // where callers connect
  hostname: HostName,                  // the name that the gate greets them with
  mailboxes: cli.File,                 // the addresses to take mail for, one on each line
  data: cli.File?,                     // the folder for what the gate remembers (data by default)
  spool: cli.File?,                    // the folder for accepted mail (spool by default)
  socket: cli.File?,                   // where the operator connects (frontdoor.sock by default)
  max_size: MessageSize = 52_428_800,  // the largest message, in bytes
  delay: Duration = 5m,                // how long a stranger has to wait
  window: Duration = 48h,              // how long after its first attempt a stranger may retry
  remember: Duration = 840h,           // how long a caller stays known after its last mail
  pause: Pause = 2s,                   // how long to listen for early talk before the greeting
  score_limit: ScoreLimit = 100,       // the score at which a caller is shut out
  fade: FadeTime = 24h,                // how long an offence takes to fade away
}
  where 0s < delay < window, "--delay has to be above zero and shorter than --window",
    window <= remember, "--remember can't be shorter than --window"

data ExplainOptions {
  socket: cli.File?,          // the running gate's socket (frontdoor.sock by default)
  last: operator.Count = 10,  // how many refusals to list
}

data RuleOptions {
  ip: Net?,             // the caller's address, or a range such as 192.0.2.0/24
  from: Domain?,        // the sender's domain
  to: MailAddress?,     // one mailbox
  lifetime: Duration?,  // how long until the rule lapses
  note: Note?,          // a line that callers never see
  socket: cli.File?,    // the running gate's socket (frontdoor.sock by default)
}

RuleOptions is cli.Cli { lifetime as "--for DURATION" }

data SocketOption {
  socket: cli.File?,  // the running gate's socket (frontdoor.sock by default)
}

// An SMTP gate that judges callers by their manners and their retries.
type Mode =
  | serve(ServeOptions)  // take mail
  // explain refusals, by reference, IP address or mail address
  | explain(what: operator.Question?, ExplainOptions)
  | allow(RuleOptions)                 // let matching mail in without a wait
  | block(RuleOptions)                 // refuse matching mail
  | rules(SocketOption)                // list the rules in force
  | revoke(number: Int, SocketOption)  // remove a rule
  | pardon(ip: Addr, SocketOption)     // clear a caller's score

Mode is cli.Cli

const operator_is_ready = tasks.Notify.new()

fn serve(options: ServeOptions) {
  policy = Policy {
    hostname: options.hostname,
    mailboxes: read_mailboxes(options.mailboxes.path()),
    timing: Timing { delay: options.delay, window: options.window, remember: options.remember },
    greeting_pause: options.pause,
    score_limit: options.score_limit,
    fade: options.fade,
    spool: options.spool?.path() else "spool",
    max_message_size: options.max_size,
  }

  data: Path = options.data?.path() else "data"
  socket = socket_path(options.socket)
  with saved_state.Store = database.open_in(data) {
    spool.prepare(policy.spool)  // The store is locked by now, so this gate is the only one.
    sweeper.trim_logbook()       // The upkeep needs memory too, so this can't wait for it.
    database.upkeep().run(() => {
      _ = operator_is_ready.watch(
        watch => tasks.all(
          () => listen_for_operator(socket, policy),
          () => listen_for_mail(options.listen, policy, watch),
        )
      )
    })
  }
}

fn socket_path(option: cli.File?) -> Path { option?.path() else "frontdoor.sock" }

fn read_mailboxes(file: Path) -> Mailboxes {
  text = io.read_text(file) catch e { fail settings.invalid("--mailboxes", "{e}") }
  mailboxes.parse(text) catch e {
    fail match e {
      :not_an_address(number) => settings.invalid("--mailboxes", "line {number} isn't an address")
      :empty => settings.invalid("--mailboxes", "it lists no address")
    }
  }
}

fn listen_for_operator(socket: Path, policy: Policy) {
  has_listened = listener.serve(
    net.socket_at(socket),
    0,
    operator.options,
    _ => operator_is_ready.wake_all(),
    connection => operator.handle_connection(edit connection, policy),
    operator.send_goodbye,
  )
  if not has_listened { tasks.quit(1) }
}

fn listen_for_mail(address: net.Address, policy: Policy, operator_watch: tasks.Watch) {
  has_listened = listener.serve(
    address.host,
    address.port,
    talk.options,
    port => {
      _ = operator_watch.wait()  // A script may give an order as soon as it reads this line.
      Console.line("listening on {address.line_with_port(port)}")
    },
    connection => talk.handle_connection(edit connection, policy),
    talk.send_goodbye,
    background: () => sweeper.run(policy),
  )
  if not has_listened { tasks.quit(1) }
}

fn add_rule(effect: Effect, options: RuleOptions) {
  draft = Draft {
    effect,
    ip: options.ip,
    from: options.from,
    to: options.to,
    lifetime: options.lifetime,
    note: options.note,
  }

  tell_gate(options.socket, :change(:add_rule(draft)))
}

fn tell_gate(socket: cli.File?, order: operator.Order) {
  // `serve` and `explain` take the last of a repeated option, but an order mustn't be guessed at.
  _ = cli.read<Mode>("frontdoor", reject_repeats: true)
  answer = operator.tell(socket_path(socket), order)
  if not answer.is_empty() { Console.print(answer) }
}

// The exit code is 2 for a bad option, 3 if the data is in use, 4 if it's damaged, and 1 for any
// other failure.
fn main() {
  system.private_file_modes()  // so that this machine's other users can't read what it saves
  match cli.read<Mode>("frontdoor") {
    :serve(options) => serve(options)
    :explain(what, options) =>
      Console.print(operator.ask(socket_path(options.socket), what else "", options.last))
    :allow(options) => add_rule(:allow, options)
    :block(options) => add_rule(:block, options)
    :rules(options) => tell_gate(options.socket, :list_rules)
    :revoke(number, options) => tell_gate(options.socket, :change(:revoke(number)))
    :pardon(ip, options) => tell_gate(options.socket, :change(:pardon(ip)))
  }
}
