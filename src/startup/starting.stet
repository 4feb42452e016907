// How a run starts from what the last one saved. The other files in this folder are its steps.
part of scheduler

// This instrument has commands waiting, but the site has dropped it or changed its address.
pub data Stranded { instrument: Text }

// Carries on from a snapshot, which is empty for a first run. Frames that were open count as lost.
// `date` is by the machine's clock.
pub fn Scheduler.new(
  site: Site,
  seed: u64,
  take snapshot: Snapshot = Snapshot {},
  date: Moment = Moment.epoch(),
) -> Scheduler {
  claim if succeeds { result.ledger.is_sequel_to(snapshot.ledger, result.reports) }

  // No waiting action counts as safe to repeat if the site file now says that it isn't.
  claim if succeeds {
    every _, lane in result.lanes { heeds_unsafe_actions(lane.dialogue, lane.instrument) }
  }

  // Nor can one be packed without a setting that the site file now says it needs.
  claim if succeeds {
    every _, lane in result.lanes { heeds_dependencies(lane.dialogue, lane.instrument) }
  }

  // Whatever an instrument is called, it starts with all that was saved at its address.
  claim if succeeds {
    every _, earlier in snapshot.instruments {
      if result.lanes.get(earlier.address) is some(lane) {
        lane.dialogue.past().covers(earlier.dialogue.past())
      }
    }
  }

  // A setting is missing if it had another code at that address.
  claim if succeeds {
    every _, earlier in snapshot.instruments {
      if result.lanes.get(earlier.address) is some(lane) {
        lane.dialogue.past().heeds_new_codes(earlier.dialogue.past(), lane.instrument.settings)
      }
    }
  }

  Snapshot { instruments, reports, ledger, may_be_answered, clock } = take snapshot
  refuse_stranded(site, instruments)

  var saved = instruments, news = List<Report>()
  lanes = resume_lanes(site, seed, edit saved, ledger, clock.ms_after_stop(date), edit news)
  quiet_until = if may_be_answered { longest_exchange_ms(lanes) } else { none }
  var scheduler = Scheduler {
    site,
    lanes,
    // A complaint about a line would mean nothing to this run's input.
    reports: reports.filter(report => report.is_news()),
    ledger,
    clock: LimitClock.new(clock),
    quiet_until,
  }

  spec saved_ledger = scheduler.ledger
  scheduler.announce(news)
  prove scheduler.ledger.is_sequel_to(saved_ledger, scheduler.reports)
  scheduler.retired = rename_or_retire(site, saved, edit scheduler.ledger)
  scheduler
}

fn refuse_stranded(site: Site, saved: Map<Text, SavedInstrument>) {
  for name, earlier in saved {
    is_in_site = site.instruments.get(name)?.address == earlier.address
    if not is_in_site and not earlier.dialogue.is_finished() { fail Stranded { instrument: name } }
  }
}

// Returns a lane for each instrument in the site, and leaves just the other names in `saved`.
// `now_ms` is by the LimitClock.
fn resume_lanes(
  site: Site,
  seed: u64,
  edit saved: Map<Text, SavedInstrument>,
  ledger: Ledger,
  now_ms: Int,
  edit reports: List<Report>,
) -> Map<u8, Lane> {
  claim every _, earlier in old saved {
    if result.get(earlier.address) is some(lane) {
      lane.dialogue.past().covers(earlier.dialogue.past())
        and lane.dialogue.past().heeds_new_codes(earlier.dialogue.past(), lane.instrument.settings)
    }
  }

  pasts = pasts_by_address(saved)
  values = Map.of(site.instruments.keys(), name => (name, values_kept(site, saved, name)))
  var lanes = Map<u8, Lane>(), rng = random.new(seed)
  for name, instrument in site.instruments {
    invariant every _, lane in lanes {
      lane.is_idle()
        and heeds_unsafe_actions(lane.dialogue, lane.instrument)
        and heeds_dependencies(lane.dialogue, lane.instrument)
    }

    invariant every address, lane in lanes {
      if pasts.get(address) is some(past) {
        lane.dialogue.past().covers(past)
          and lane.dialogue.past().heeds_new_codes(past, lane.instrument.settings)
      }
    }

    var dialogue = saved.swap_remove(name)?.dialogue else Dialogue.new(0)

    // Each run's frame numbers start at random. The instrument may remember a frame that the
    // snapshot doesn't, from another worker or from after the snapshot was copied, and would take
    // ours for it.
    dialogue.renumber(u32.wrap(rng.next()))

    // If its name and its address have different pasts, either may be its own.
    if pasts.get(instrument.address) is some(past) { dialogue.inherit(past) }
    dialogue.assume_values(values[name])
    corrections.apply(edit dialogue, instrument, ledger, now_ms, edit reports)
    lanes[instrument.address] = Lane.new(site, instrument, dialogue)
  }

  lanes
}

// By then, any reply to the last run's frames has passed.
fn longest_exchange_ms(lanes: Map<u8, Lane>) -> Int? {
  lanes.map((_, lane) => lane.longest_exchange_ms()).max()
}

// Takes the names that have left the site. An instrument at the address of one is the same
// instrument, and gets its ids. Returns the rest.
fn rename_or_retire(
  site: Site,
  departed: Map<Text, SavedInstrument>,
  edit ledger: Ledger,
) -> Map<Text, SavedInstrument> {
  claim ledger.is_sequel_to(old ledger, [])

  names = Map.of(site.instruments.keys(), name => (site.instruments[name].address, name))
  var retired = Map<Text, SavedInstrument>()
  for name, earlier in departed {
    if names.get(earlier.address) is some(new_name) {
      ledger.rename_instrument(name, new_name)
    } else {
      retired[name] = earlier
    }
  }

  retired
}
