// How a run starts from what the last one saved. The other files in this folder are its steps.
part of scheduler

// This instrument has commands waiting, but the site has dropped it or changed its address.
pub data Stranded { instrument: Text }

// Carries on from a snapshot, which is empty for a first run. Frames that were open count as lost.
// `date` is by the machine's clock.
pub fn Scheduler.new(
  site: Site,
  seed: u64,
  take snapshot: Snapshot = Snapshot {},
  date: Moment = Moment.epoch(),
) -> Scheduler {
  claim if succeeds { result.ledger.is_sequel_to(snapshot.ledger, result.reports) }

  // No waiting action counts as safe to repeat if the site file now says that it isn't.
  claim if succeeds {
    every _, lane in result.lanes { lane.heeds_unsafe_actions() }
  }

  // Nor can one be packed without a setting that the site file now says it needs.
  claim if succeeds {
    every _, lane in result.lanes { lane.heeds_dependencies() }
  }

  // Whatever an instrument is called, it starts with all that was saved at its address.
  claim if succeeds {
    every _, earlier in snapshot.instruments {
      if result.lanes.get(earlier.address) is some(lane) {
        lane.dialogue.past().covers(earlier.dialogue.past())
      }
    }
  }

  // A setting counts as rejected if it had another code at that address.
  claim if succeeds {
    every _, earlier in snapshot.instruments {
      if result.lanes.get(earlier.address) is some(lane) {
        lane.heeds_new_codes(earlier.dialogue.past())
      }
    }
  }

  Snapshot { instruments, reports, ledger, may_be_answered, clock } = take snapshot
  var saved = instruments
  var scheduler = Scheduler { site, lanes: Map(), ledger, clock: LimitClock.new(clock) }
  for name, earlier in saved {
    is_in_site = site.instruments.get(name)?.address == earlier.address
    if not is_in_site and not earlier.dialogue.is_finished() { fail Stranded { instrument: name } }
  }

  // A complaint about a line would mean nothing to this run's input.
  scheduler.reports = reports.filter(report => report.is_news())
  var news = List<Report>()

  // Each run's frame numbers start at random. The instrument may remember a frame that the snapshot
  // doesn't, from another worker or from after the snapshot was copied, and would take ours for it.
  var rng = random.new(seed)
  now_ms = clock.ms_after_stop(date)
  pasts = pasts_by_address(saved)
  values = Map.of(site.instruments.keys(), name => (name, values_kept(site, saved, name)))
  for name, instrument in site.instruments {
    invariant every _, lane in scheduler.lanes {
      lane.is_idle() and lane.heeds_unsafe_actions() and lane.heeds_dependencies()
    }

    invariant every address, lane in scheduler.lanes {
      if pasts.get(address) is some(past) {
        lane.dialogue.past().covers(past) and lane.heeds_new_codes(past)
      }
    }

    // If its name and its address have different pasts, either may be its own.
    var dialogue = saved.swap_remove(name)?.dialogue else Dialogue.new(0)
    dialogue.renumber(u32.wrap(rng.next()))
    if pasts.get(instrument.address) is some(past) { dialogue.inherit(past) }
    dialogue.assume_values(values[name])
    corrections.apply(edit dialogue, instrument, scheduler.ledger, now_ms, edit news)
    scheduler.lanes[instrument.address] = Lane.new(site, instrument, dialogue)
  }

  scheduler.announce(news)

  // The other names have left the site. An instrument at the address of one is the same instrument.
  names = Map.of(site.instruments.keys(), name => (site.instruments[name].address, name))
  for name, earlier in saved {
    if names.get(earlier.address) is some(new_name) {
      scheduler.ledger.rename_instrument(name, new_name)
    } else {
      scheduler.retired[name] = earlier
    }
  }

  if may_be_answered {
    scheduler.quiet_until = scheduler.lanes.map((_, lane) => lane.longest_exchange_ms()).max()
  }

  scheduler
}
