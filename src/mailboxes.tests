fn look_up(recipient: Str) -> Lookup {
  parse("# staff\r\n Ann@Example.org \n\ncy@example.net").look_up(recipient)
}

expect look_up("ANN@example.ORG") is :found(mailbox) and mailbox.address == "ann@example.org"
expect look_up(each("cy@example.net", "Postmaster", "postmaster@example.net")) is :found(_)
expect look_up(each("cy@example.org", "ann", "cy+tag@example.org")) is :no_such_mailbox
expect look_up(each("ann@far.test", "postmaster@far.test", "ann@mx.example.org")) is :other_domain

test "an address in the list is its own mailbox, and any other loses its whole tag" {
  list = parse("ann@example.org\nann+work@example.org\nsales+eu@example.org")
  (name, expected) = each(
    ("Ann+Tag", "ann"),
    ("Ann+Work", "ann+work"),
    ("ann+work+x", "ann"),
    ("sales+eu", "sales+eu"),
    ("postmaster+x", "postmaster"),
  )
  expect list.look_up("{name}@example.org") is :found(mailbox)
    and mailbox.address == "{expected}@example.org"
  for wrong in ["sales", "sales+us", "sales+eu+x", "+ann", "ann+a/b"] {
    expect list.look_up("{wrong}@example.org") is :no_such_mailbox
  }
}

test "the mailboxes that tags reach are listed once, and no others" {
  recipients = ["ann", "Cy+a", "cy+b", "zed+a", "ann+a/b"].map(name => "{name}@example.org")
  expect parse("ann@example.org\ncy@example.org").reached_by_tag(recipients) == ["cy@example.org"]
}

expect look_up("postmaster+x") is :no_such_mailbox
expect look_up("ann+x@far.test") is :other_domain

expect parse("ann@example.org\n\ncy") fails :not_an_address(3)
expect parse("# nobody yet\n") fails :empty
