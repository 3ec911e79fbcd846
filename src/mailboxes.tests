fn look_up(recipient: Str) -> Lookup {
  parse("# staff\r\n Ann@Example.org \n\ncy@example.net").look_up(recipient)
}

expect look_up("ANN@example.ORG") is :found(mailbox) and mailbox.address == "ann@example.org"
expect look_up(each("cy@example.net", "Postmaster", "postmaster@example.net")) is :found(_)
expect look_up(each("cy@example.org", "ann", "ann+tag@example.org")) is :no_such_mailbox
expect look_up(each("ann@far.test", "postmaster@far.test", "ann@mx.example.org")) is :other_domain

expect parse("ann@example.org\n\ncy") fails :not_an_address(3)
expect parse("# nobody yet\n") fails :empty
