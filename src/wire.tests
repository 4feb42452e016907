import codec

const request = Request {
  address: 7,
  number: 258,
  items: [:set(1, -2), :run(2, 3), :run_once(9, 0), :query(257)],
}

const reply = Reply {
  address: 7,
  number: 258,
  answers: [:done(-1), :refused(5), :not_run, :forgotten],
}

// These were worked out from PROTOCOL.md, with zlib's checksum.
test "frames have the documented bytes" {
  expect codec.hex(request.encode())
    == "07000001020101fffffffe020200000003030900000000040000000101815735db"
  expect codec.hex(reply.encode()) == "070000010281ffffffff82000000058300000000840000000021109358"
}

test "a request reads back, and its echo isn't taken for a reply" (sent: Request) {
  frame = sent.encode()
  expect frame.size == request_size(sent.items.size)
  expect decode_request(frame) == if sent.items.is_empty() { none } else { sent }
  expect decode_reply(frame) is none
}

test "a reply reads back" (sent: Reply) {
  frame = sent.encode()
  expect frame.size == reply_size(sent.answers.size)
  expect decode_reply(frame) == if sent.answers.is_empty() { none } else { sent }
}

test "a reply with a flipped bit or a missing end is dropped" {
  whole = reply.encode()
  for at in 0..whole.size {
    expect decode_reply(whole[..at]) is none
    for bit in 0..8 {
      var damaged = copy whole
      damaged[at] ^= u8(1 << bit)
      expect decode_reply(damaged) is none
    }
  }
}

test "a good checksum doesn't excuse half an item" {
  expect decode_reply(seal(7, 1, [0x81, 0, 0])) is none
  expect decode_request(seal(7, 1, [0x01])) is none
}
