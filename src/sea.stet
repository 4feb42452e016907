// A simulated sea with the site's instruments on its bed, for trying the worker without hardware.
// The instruments follow PROTOCOL.md. They refuse a negative value or argument with error 1, and an
// action's result is how many actions that instrument has run.
//
// The sea works out time and energy for itself, from the bytes that it carries. If it shared the
// worker's formulas, a slip in one would change both sides of a test.
import random
import ./site { Battery, Instrument, Modem, Site }
import ./wire { Answer, Item, Reply, Request }

pub type Percent = Int where 0 <= it <= 100

pub type Happening =
  | carried_out(address: u8, Item, Answer)
  | request_lost(address: u8)
  | reply_lost(address: u8)
  | collision

type Memory = nothing | action(number: u32, Answer) | forgotten

type Device {
  instrument: Instrument,
  round_trip_ms: Int,
  memory: Memory = :nothing,
  last_number: u32? = none,  // of the last frame that it accepted
  actions_run: i32 = 0,
  spent_mj: Int = 0,
}

// A sound at the modem. It has a frame if it's a reply that nothing has drowned out.
type Sound { start: Int, end: Int, frame: List<u8>? }

pub type Sea {
  site: Site,
  loss: Percent,
  rng: random.Rng,
  devices: Map<u8, Device>,
  sounds: List<Sound> = [],
  fickleness: Percent = 0,  // How often an instrument refuses a good command, with error 2.
}

// Each instrument lies somewhere within its range's stated error. `loss` applies in each direction.
pub fn Sea.new(site: Site, loss: Percent, seed: u64) -> Sea {
  var rng = random.new(seed), devices = Map<u8, Device>()
  for _, instrument in site.instruments {
    nearest = max(Int(instrument.range_m) - instrument.range_error_m, 0)
    farthest = min(Int(instrument.range_m) + instrument.range_error_m, site.modem.reach_m)
    round_trip_ms = there_and_back_ms(site, rng.between(nearest, farthest))
    devices[instrument.address] = Device { instrument, round_trip_ms }
  }

  Sea { site, loss, rng, devices }
}

// The modem starts to transmit a frame. Frames reach an instrument in order, so it can act at once,
// and only its reply has to wait.
pub fn Sea.transmit(edit self, now: Int, frame: [u8]) -> List<Happening> {
  claim never uses Modem.air_ms
  claim never uses Battery.cost_mj

  var happenings = List<Happening>()
  end = now + duration_ms(@site.modem, frame)
  @add_sound(Sound { start: now, end, frame: none }, edit happenings)

  request = wire.decode_request(frame) else return happenings
  if @rng.below(100) < @loss { return happenings + [:request_lost(request.address)] }
  edit device = @devices.get(request.address) else return happenings
  if device.last_number == request.number { return happenings }
  device.last_number = request.number
  reply = device.answer(request, @fickleness, edit @rng, edit happenings).encode()
  device.pay_for(reply)
  start = end + device.round_trip_ms + device.instrument.turnaround_ms

  if @rng.below(100) < @loss { return happenings + [:reply_lost(request.address)] }
  sound = Sound { start, end: start + duration_ms(@site.modem, reply), frame: reply }
  @add_sound(sound, edit happenings)
  happenings
}

fn there_and_back_ms(site: Site, range_m: Int) -> Int {
  path_m = 2 * range_m
  1000 * path_m / site.sound_speed_m_per_s
}

// A frame lasts until the end of the millisecond that its last bit falls in.
pub fn duration_ms(modem: Modem, frame: [u8]) -> Int {
  bits = 8 * frame.size
  modem.preamble_ms + (1000 * bits + modem.bits_per_second - 1) / modem.bits_per_second
}

fn Sea.add_sound(edit self, take sound: Sound, edit happenings: List<Happening>) {
  for edit other in @sounds {
    if other.start < sound.end and sound.start < other.end {
      (other.frame, sound.frame) = (none, none)
      happenings.push(:collision)
    }
  }

  @sounds.push(sound)
}

// Returns when the next sound ends.
pub fn Sea.deadline(self) -> Int? { @sounds.map(sound => sound.end).min() }

// Returns the replies that the modem has finished receiving.
pub fn Sea.receive(edit self, now: Int) -> List<List<u8>> {
  frames = @sounds.filter_map(sound => if sound.end <= now { sound.frame } else { none })
  @sounds.retain(sound => sound.end > now)
  frames
}

fn Device.answer(
  edit self,
  request: Request,
  fickleness: Percent,
  edit rng: random.Rng,
  edit happenings: List<Happening>,
) -> Reply {
  var answers = List<Answer>()
  for item in request.items {
    answer: Answer = match item {
      :query(number) => @recall(number)
      :set(_, value) | :run(_, value) | :run_once(_, value) if value < 0 => :refused(1)
      _ if fickleness > 0 and rng.below(100) < fickleness => :refused(2)
      :set(_, _) => :done(0)
      :run(_, _) | :run_once(_, _) => {
        @actions_run +%= 1
        :done(@actions_run)
      }
    }

    if item is :run_once(_, _) { @memory = :action(request.number, answer) }
    happenings.push(:carried_out(request.address, item, answer))
    answers.push(answer)
    if answer is :refused(_) { break }
  }

  Reply { address: request.address, number: request.number, answers }
}

fn Device.pay_for(edit self, reply: [u8]) {
  @spent_mj += @instrument.battery.wake_mj + reply.size * @instrument.battery.reply_byte_mj
}

fn Device.recall(self, wanted: u32) -> Answer {
  match @memory {
    :action(number, answer) if number == wanted => answer
    :action(_, _) | :nothing => :not_run
    :forgotten => :forgotten
  }
}

// These let a test look at an instrument, and interfere with it.
pub fn Sea.spent_mj(self, address: u8) -> Int { @devices[address].spent_mj }
pub fn Sea.set_fickleness(edit self, share: Percent) { @fickleness = share }
pub fn Sea.reset(edit self, address: u8) { @devices[address].memory = :forgotten }

pub fn Sea.move(edit self, address: u8, range_m: u32) {
  @devices[address].round_trip_ms = there_and_back_ms(@site, range_m)
}
