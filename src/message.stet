// Finds the end of a message as it arrives, and removes the dots that the sender added for the
// journey (RFC 5321, 4.5.2). It looks at nothing else in the message.
//
// Only CR LF ends a line. If a bare LF did too, a message that another server had passed on as
// one could smuggle in a second, from any sender.

type Position = line_start | in_line | after_cr | after_dot | after_dot_cr | ended

pub type Decoder { position: Position = :line_start }

pub fn Decoder.new() -> Decoder { Decoder {} }

pub fn Decoder.has_ended(self) -> Bool { @position is :ended }

// Adds the message's bytes to `out`, and returns how much of `input` it used. The rest belongs to
// the next command.
pub fn Decoder.feed(edit self, input: [u8], edit out: List<u8>) -> Size {
  for used, byte in input {
    if @has_ended() { return used }
    next = next_position(@position, byte)

    // The CR after a leading dot was held back, in case it was part of the ending.
    if @position is :after_dot_cr and next is not :ended { out.push('\r') }
    if next is :line_start | :in_line | :after_cr { out.push(byte) }
    @position = next
  }

  input.size
}

table next_position(position: Position, byte: u8) -> Position {
  :ended        | _    => :ended
  :line_start   | '.'  => :after_dot
  :after_dot    | '\r' => :after_dot_cr
  :after_dot_cr | '\n' => :ended
  :after_cr     | '\n' => :line_start
  _             | '\r' => :after_cr
  _             | _    => :in_line
}
