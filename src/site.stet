// The site file, which describes the modem and the instruments within its reach.
import json { Json }
import ./wire

type Positive = u32 where it >= 1
type FrameBytes = u8 where it >= 15  // The smallest frame has one item.

pub data Modem {
  bits_per_second: Positive,
  preamble_ms: u32,
  frame_bytes: FrameBytes = 64,
  // The margin around each transmission and reply, for delays in the worker and the modem's link.
  guard_ms: Positive = 100,
  reach_m: u32 = 10_000,
}

pub data Battery { allowance_mj: Size, wake_mj: u32, reply_byte_mj: u32 }

// Whatever is left out takes the cautious default.
pub data Action {
  code: u8,
  safe_to_repeat: Bool = false,
  depends_on: List<Text>? = none,  // None stands for all of the instrument's settings.
}

pub data Instrument {
  address: u8,
  range_m: u32,
  range_error_m: u32 = 150,
  turnaround_ms: u32,
  battery: Battery,
  settings: Map<Text, u8> = Map(),
  actions: Map<Text, Action> = Map(),
}
  where are_distinct(settings.values()), "two settings have the same code",
    are_distinct(actions.values().map(action => action.code)), "two actions have the same code",
    actions.all((_, action) => (action.depends_on else []).all(name => settings.has(name))),
    "an action depends on a setting that the instrument doesn't have"

pub data Site {
  modem: Modem,
  sound_speed_m_per_s: Positive = 1500,
  max_tries: Positive = 8,
  instruments: Map<Text, Instrument>,
}
  where are_distinct(instruments.values().map(instrument => instrument.address)),
    "two instruments have the same address",
    instruments.all((_, instrument) => instrument.range_m <= modem.reach_m),
    "an instrument is beyond the modem's reach_m"

pub Site is Json

fn are_distinct(codes: [u8]) -> Bool { Set.of(codes).size == codes.size }

pub fn Instrument.unsafe_codes(self) -> Set<u8> {
  claim every _, action in @actions { action.safe_to_repeat or result.has(action.code) }

  Set.of(@actions.filter_map((_, action) => if action.safe_to_repeat { none } else { action.code }))
}

// Returns the codes of the settings that one of its actions depends on.
pub fn Instrument.dependencies(self, action: Action) -> List<u8> {
  claim every name, code in @settings {
    result.has(code) or (action.depends_on is some(names) and not names.has(name))
  }

  (action.depends_on else @settings.keys()).map(name => @settings[name])
}

pub fn Site.round_trip_ms(self, range_m: u32) -> Int {
  // It's the last whole millisecond before sound has gone there and back.
  spec speed = Int(@sound_speed_m_per_s)
  claim result * speed <= 1000 * 2 * range_m < (result + 1) * speed

  Int(range_m) * 2000 / Int(@sound_speed_m_per_s)
}

// Returns how far off a round trip may be, if its range is off by this much. It's rounded up, since
// the round trip itself has been rounded down.
pub fn Site.round_trip_error_ms(self, error_m: u32) -> Int {
  (Int(error_m) * 2000).ceil_div(Int(@sound_speed_m_per_s))
}

// Returns how long a frame takes to transmit, from either end.
pub fn Modem.air_ms(self, bytes: Int) -> Int {
  // After the preamble there's time for every bit, with less than a millisecond to spare.
  spec bits_ms = result - @preamble_ms
  claim (bits_ms - 1) * @bits_per_second < 1000 * 8 * bytes <= bits_ms * @bits_per_second

  Int(@preamble_ms) + (bytes * 8000).ceil_div(Int(@bits_per_second))
}

// Returns the energy that an instrument needs to wake up and answer this many items.
pub fn Battery.cost_mj(self, items: Int) -> Int {
  // A reply has an address, a number, five bytes for each item and a checksum (PROTOCOL.md).
  claim result == @wake_mj + @reply_byte_mj * (1 + 4 + 5 * items + 4)

  Int(@wake_mj) + Int(@reply_byte_mj) * wire.reply_size(items)
}
