// Finds the end of a message as it arrives, and removes the dots that the sender added for the
// journey (RFC 5321, 4.5.2). It looks at nothing else in the message.
//
// Only CR LF ends a line. If a bare LF did too, a message that another server had passed on as
// one could smuggle in a second, from any sender.

type Position = line_start | in_line | after_cr | after_dot | after_dot_cr | ended

// `wire` is all the input that it has used, and `message` is all that it has given out.
pub type Decoder {
  position: Position = :line_start,
  wire: ProofOnly<List<u8>> = proof_only([]),
  message: ProofOnly<List<u8>> = proof_only([]),
}
  // How the input was split makes no difference.
  claim @position == position_after(@wire) and @message == decoded(@wire)

pub fn Decoder.new() -> Decoder { Decoder {} }

pub fn Decoder.has_ended(self) -> Bool { @position is :ended }

// Adds the message's bytes to `out`, and returns how much of `input` it used. The rest belongs to
// the next command.
pub fn Decoder.feed(edit self, input: [u8], edit out: List<u8>) -> Size {
  claim result <= input.size and (result == input.size or @has_ended())
  claim @wire == old @wire + input[..result]
  claim every n in 0..result { position_after(old @wire + input[..n]) is not :ended }
  claim (old @message).is_prefix_of(@message) and out == old out + @message[(old @message).size..]

  for used, byte in input {
    if @has_ended() { return used }
    next = next_position(@position, byte)

    // The CR after a leading dot was held back, in case it was part of the ending.
    if @position is :after_dot_cr and next is not :ended { out.push('\r') }
    if next is :line_start | :in_line | :after_cr { out.push(byte) }
    @position = next
    @wire = proof_only(@wire + [byte])
    @message = proof_only(decoded(@wire))
  }

  input.size
}

table next_position(position: Position, byte: u8) -> Position {
  :ended        | _    => :ended
  :line_start   | '.'  => :after_dot
  :after_dot    | '\r' => :after_dot_cr
  :after_dot_cr | '\n' => :ended
  :after_cr     | '\n' => :line_start
  _             | '\r' => :after_cr
  _             | _    => :in_line
}

spec fn position_after(wire: [u8]) -> Position {
  byte = wire.last() else return :line_start
  next_position(position_after(wire[..wire.size - 1]), byte)
}

spec fn decoded(wire: [u8]) -> [u8] {
  byte = wire.last() else return []
  before = wire[..wire.size - 1]
  if position_after(wire) is :ended | :after_dot | :after_dot_cr { return decoded(before) }
  decoded(before) + if position_after(before) is :after_dot_cr { ['\r', byte] } else { [byte] }
}

spec fn is_at_line_start(text: [u8]) -> Bool {
  text.size == 0 or (text.size >= 2 and text[text.size - 2] == '\r' and text[text.size - 1] == '\n')
}

// A message as its sender has to write it, with a second dot before each one that begins a line.
spec fn stuffed(message: [u8]) -> [u8] {
  byte = message.last() else return []
  before = message[..message.size - 1]
  stuffed(before) + if byte == '.' and is_at_line_start(before) { ['.', '.'] } else { [byte] }
}

// **Unchanged.** Any message comes out as it went in, and ends at its closing dot and no sooner.
pub proof fn arrives_unchanged(message: [u8]) {
  require is_at_line_start(message)

  spec wire = stuffed(message) + ['.', '\r', '\n']
  claim decoded(wire) == message and position_after(wire) is :ended
  claim every n in 0..wire.size { position_after(wire[..n]) is not :ended }

  reads_back(message)
  prove every n in 0..wire.size { position_after(wire[..n]) is not :ended } by {
    stays_ended(stuffed(message) + ['.', '\r'], n)
  }
}

proof fn step(wire: [u8], byte: u8) {
  claim position_after(wire + [byte]) == next_position(position_after(wire), byte)
  claim decoded(wire + [byte])
    == decoded(wire)
      + if position_after(wire + [byte]) is :ended | :after_dot | :after_dot_cr {
        []
      } else if position_after(wire) is :after_dot_cr {
        ['\r', byte]
      } else {
        [byte]
      }
}

proof fn reads_back(message: [u8]) {
  claim decoded(stuffed(message)) == message
  claim position_after(stuffed(message))
    == if is_at_line_start(message) {
      :line_start
    } else if message.last() == '\r' {
      :after_cr
    } else {
      :in_line
    }

  byte = message.last() else return
  before = message[..message.size - 1]
  reads_back(before)
  step(stuffed(before), byte)
  step(stuffed(before) + ['.'], '.')
}

proof fn stays_ended(wire: [u8], n: Int) {
  require 0 <= n <= wire.size
  claim if position_after(wire[..n]) is :ended { position_after(wire) is :ended }
}
