// The link to the modem, which is lines of text over TCP, as PROTOCOL.md describes.
import codec
import error
import net
import streams

// This is twice what the longest frame needs.
const max_line_bytes = 1024

pub table Direction | prefix: Str {
  transmit          | "TX "
  receive           | "RX "
}

pub fn write_frame(link: net.Conn, direction: Direction, frame: [u8]) {
  link.add("{direction.prefix}{codec.hex(frame)}\n")
}

pub type FrameReader { direction: Direction, lines: streams.LineReader }

pub fn FrameReader.new(direction: Direction) -> FrameReader {
  FrameReader { direction, lines: streams.LineReader.new(max_line_bytes) }
}

// Returns none once the other end has closed the link. A modem may have other things to say, so any
// line that isn't a frame is skipped. A call that times out loses nothing.
pub fn FrameReader.next(edit self, link: net.Conn) -> List<u8>? {
  loop {
    has_line = link.next_line(edit @lines) catch error.Error { cause: :long_line(_), .. } {
      continue
    }

    if not has_line { return none }
    digits = @lines.line().strip_prefix(@direction.prefix) else continue
    if codec.from_hex(digits) is some(frame) { return frame }
  }
}
