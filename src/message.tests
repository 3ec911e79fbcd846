// Feeds the input in pieces, and returns the message and the input that's left, if it ended.
fn decode(input: Str, piece_size: Int = 100) -> (Text, Text)? {
  var decoder = Decoder.new(), out = List<u8>(), used = 0
  for piece in input.bytes.chunks(piece_size) { used += decoder.feed(piece, edit out) }
  if decoder.has_ended() { (out.utf8_lossy(), input[used..]) } else { none }
}

expect decode(".\r\n") == ("", "")
expect decode("a\r\n..\r\n.b\r\n.\rc\r\n.\r\nQUIT\r\n") == ("a\r\n.\r\nb\r\n\rc\r\n", "QUIT\r\n")

// None of the endings that are used for smuggling ends a message.
expect decode("a{each("\n.\n", "\n.\r\n", "\r\n.\n", "\r.\r", "\r.\r\n", "\r\n.\r")}b") is none

table Piece | text: Str {
  dot       | "."
  cr        | "\r"
  lf        | "\n"
  line_end  | "\r\n"
  letter    | "a"
}

test "any message arrives unchanged, however it's split" (pieces: List<Piece>) {
  message = pieces.map(piece => piece.text).join("") + "\r\n"
  stuffed = "\r\n{message}".replace("\r\n.", "\r\n..")
  expect decode("{stuffed[2..]}.\r\nQUIT\r\n", each(1, 2, 3, 100)) == (message, "QUIT\r\n")
}
