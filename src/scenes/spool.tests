// Accepted mail goes to the spool, whole or not at all.
import io
import server/scenarios {
  close, kill, main_host, power_loss, read_file, set_disk_fault, start, wait,
}
import ./helpers {
  begin_mail, begin_message, code, say, send, spool_files, wait_until_due, with_server,
}

with scenarios

test "accepted mail is in the spool, for just the recipients who were accepted" {
  with_server(() => {
    wait_until_due()
    begin_mail("bo", "Bo@far.test")
    for (name, expected) in [("ann", "250"), ("cy", "451"), ("zed", "550"), ("ANN", "250")] {
      expect code(say("bo", "RCPT TO:<{name}@example.org>")) == expected
    }

    expect code(say("bo", "DATA")) == "354"
    reply = say("bo", "Subject: hi\r\n\r\n..dot\n.\nbare\r\n.")
    id = reply.strip_prefix("250 2.0.0 Queued as ") else panic("not queued")
    expect code(say("bo", "DATA")) == "503"

    power_loss()
    [file] = spool_files("new") else panic("not one message")
    expect read_file("spool/new/{id}.eml") == file
    expect file.starts_with(
      "Return-Path: <Bo@far.test>\r\nEnvelope-To: <ann@example.org>\r\n"
        + "Received: from far.test ([127.0.0.1])\r\n\tby mx.example.org with ESMTP id {id};\r\n"
        + "\tMon, 01 Mar 2027 09:05:"
    )
    expect file.ends_with(" +0000\r\nSubject: hi\r\n\r\n.dot\n.\nbare\r\n")
  })
}

test "a stranger can't send a message by ignoring the refusal" {
  with_server(() => {
    begin_mail("bo")
    expect code(say("bo", "RCPT TO:<ann@example.org>")) == "451"
    expect code(say("bo", "DATA")) == "554"
  })
}

test "a message that's too large, or has no room, is refused and isn't run as commands" {
  with_server("--max-size 12", () => {
    wait_until_due()
    begin_message("large")
    expect send("large", "NOOP\r\nNOOP!\r\n") == ""
    expect code(say("large", "QUIT\r\n.")) == "552"

    begin_message("no room")
    set_disk_fault(:full)
    expect say("no room", "QUIT\r\n.") == "451 4.3.0 Local error, please try again later"
    set_disk_fault(:ok)
    expect spool_files("new").is_empty() and spool_files("tmp").is_empty()

    begin_message("fits")
    expect code(say("fits", "NOOP\r\nNOOP\r\n.")) == "250"
  })
}

test "a message that can't be moved to new/ is refused, and its draft is removed" {
  with_server(() => {
    wait_until_due()
    begin_message("bo")
    main_host().run_function(() => io.remove("spool/new") catch _ { panic("it's still there") })
    expect code(say("bo", "hello\r\n.")) == "451"
    expect spool_files("tmp").is_empty()
  })
}

test "an unfinished message leaves nothing behind" {
  with_server(() => {
    wait_until_due()
    begin_message("bo")
    _ = send("bo", "half\r\n")
    expect spool_files("new").is_empty()
    if each(true, false) {
      close("bo")
    } else {
      kill()
      start([])
    }

    wait(1s)
    expect spool_files("new").is_empty() and spool_files("tmp").is_empty()
  })
}

test "whatever fails, a message is spooled whole or not at all, and an accepted one is kept" {
  with_server(() => {
    wait_until_due()
    begin_message("bo")
    reply = simulate(() => say("bo", "hello\r\n."))
    power_loss()
    start([])
    files = spool_files("new")
    expect files.size <= 1 and files.all(file => file.ends_with("+0000\r\nhello\r\n"))
    expect files.size == 1 or code(reply) != "250"
  })
}
