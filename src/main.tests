// How the server starts, tidies up and stops. scenes/ has the tests of all else that it does.
import tasks
import server/scenarios { move_clock, run_command, send_sigterm, stored_rows, wait }
import ./scenes/helpers {
  attempt, begin_mail, begin_message, code, say, send, serve_command, spool_files, wait_until_due,
  with_server,
}

with scenarios

// ## Starting

test "a bad setting stops the gate from starting" {
  scenarios.run(main, autostart: false, files: [("list", "ann@example.org\nann")], () => {
    bad_list = run_command(serve_command)
    expect bad_list.exit_code == 2 and bad_list.stderr.contains("line 2 isn't an address")

    no_window = run_command("{serve_command} --delay 2h --window 1h")
    expect no_window.exit_code == 2 and no_window.stderr.contains("shorter than --window")
  })
}

// ## Expiry

// Lets this much time pass, and returns how many waits, acquaintances, scores and refusals are
// left.
fn rows_after(time: Duration) -> List<Int> {
  move_clock(time)
  wait(61s)
  tables = ["greylist.waiting", "greylist.known", "conduct.histories", "logbook.entries"]
  tables.map(name => stored_rows(name).size)
}

test "each kind of record is removed once it has expired" {
  with_server(() => {
    wait_until_due()
    for name in ["ann", "cy"] { _ = attempt("{name}@example.org") }
    _ = attempt("zed@example.org", "eve@spam.test")
    expect rows_after(23h) == [1, 1, 1, 3]
    expect rows_after(24h) == [1, 1, 0, 3]
    expect rows_after(27 * 24h) == [0, 1, 0, 3]
    expect rows_after(5 * 24h) == [0, 1, 0, 0]
    expect rows_after(2 * 24h) == [0, 0, 0, 0]
  })
}

// ## Stopping

test "a silent caller is told that it has timed out" {
  with_server(() => {
    _ = send("bo", "")
    wait(5m)
    expect send("bo", "").starts_with("421 4.4.2")
  })
}

test "a shutdown lets a message finish, and asks an idle caller to come back" {
  with_server(() => {
    wait_until_due()
    begin_mail("idle")
    begin_message("busy")
    (_, reply) = tasks.all(
      () => send_sigterm(),
      () => {
        wait(500ms)
        say("busy", "hello\r\n.")
      },
    )
    expect code(reply) == "250" and spool_files("new").size == 1
    expect send("idle", "").starts_with("421 4.3.2")
  })
}
