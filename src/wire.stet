// The frames that go through the water, as PROTOCOL.md describes them.
import crc

const header_bytes = 5
const checksum_bytes = 4
const item_bytes = 6
const answer_bytes = 5

pub type Item =
  | set(code: u8, value: i32)
  | run(code: u8, argument: i32)       // an action that's safe to repeat
  | run_once(code: u8, argument: i32)  // one that isn't
  | query(number: u32)                 // asks what came of the run_once in that frame

pub type Answer = done(i32) | refused(i32) | not_run | forgotten

pub data Request { address: u8, number: u32, items: List<Item> }
pub data Reply { address: u8, number: u32, answers: List<Answer> }

pub fn request_size(items: Int) -> Int { header_bytes + items * item_bytes + checksum_bytes }
pub fn reply_size(answers: Int) -> Int { header_bytes + answers * answer_bytes + checksum_bytes }

// Returns how many items fit in a frame. Their reply is shorter, so it fits too.
pub fn capacity(frame_bytes: Size) -> Int {
  require frame_bytes >= request_size(1)
  claim result >= 1
  claim request_size(result) <= frame_bytes < request_size(result + 1)

  (frame_bytes - request_size(0)) / item_bytes
}

pub fn Request.encode(self) -> List<u8> {
  claim result.size == request_size(@items.size)  // A slot is booked for that many bytes.

  var body = List<u8>()
  for item in @items {
    (kind, code, value): (u8, u8, u32) = match item {
      :set(setting, to) => (0x01, setting, u32.wrap(to))
      :run(action, argument) => (0x02, action, u32.wrap(argument))
      :run_once(action, argument) => (0x03, action, u32.wrap(argument))
      :query(number) => (0x04, 0, number)
    }

    body.extend([kind, code])
    body.put_be32(value)
  }

  seal(@address, @number, body)
}

pub fn Reply.encode(self) -> List<u8> {
  claim result.size == reply_size(@answers.size)

  var body = List<u8>()
  for answer in @answers {
    (kind, value): (u8, i32) = match answer {
      :done(returned) => (0x81, returned)
      :refused(error) => (0x82, error)
      :not_run => (0x83, 0)
      :forgotten => (0x84, 0)
    }

    body.push(kind)
    body.put_be32(u32.wrap(value))
  }

  seal(@address, @number, body)
}

// Returns none if the frame is damaged, or isn't a request.
pub fn decode_request(frame: [u8]) -> Request? {
  Envelope { address, number, body } = try unseal(frame)
  var items = List<Item>()
  for item in body.chunks(item_bytes) {
    value = try item.be32(2)
    items.push(match item[0] {
      0x01 => :set(item[1], i32.wrap(value))
      0x02 => :run(item[1], i32.wrap(value))
      0x03 => :run_once(item[1], i32.wrap(value))
      0x04 => :query(value)
      else => return none
    })
  }

  Request { address, number, items }
}

// Returns none if the frame is damaged, or isn't a reply, as an echo of our own request isn't.
pub fn decode_reply(frame: [u8]) -> Reply? {
  Envelope { address, number, body } = try unseal(frame)
  var answers = List<Answer>()
  for answer in body.chunks(answer_bytes) {
    value = i32.wrap(try answer.be32(1))
    answers.push(match answer[0] {
      0x81 => :done(value)
      0x82 => :refused(value)
      0x83 => :not_run
      0x84 => :forgotten
      else => return none
    })
  }

  Reply { address, number, answers }
}

type Envelope { address: u8, number: u32, body: [u8] }

fn seal(address: u8, number: u32, body: [u8]) -> List<u8> {
  var frame: List<u8> = [address]
  frame.put_be32(number)
  frame.extend(body)
  frame.put_be32(crc.crc32(0, frame))
  frame
}

fn unseal(frame: [u8]) -> Envelope? {
  end = frame.size - checksum_bytes
  if end <= header_bytes or frame.be32(end) != crc.crc32(0, frame[..end]) { return none }
  Envelope { address: frame[0], number: try frame.be32(1), body: frame[header_bytes..end] }
}
