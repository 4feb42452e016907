// Restarts of the scheduler: the pause, each instrument's past, and corrections to the site file.
import ../samples { action_line, demo_site, setting_line, urgent }
import ../site { Action, Instrument }

// Two full frames with their guards, the turnaround, and the longest round trip with its guard.
const pause_ms = 2 * (314 + 100) + 200 + 13_333 + 100

// Returns a site with these names and addresses, and a lander at each.
fn landers(places: [(Str, u8)]) -> Site {
  var site = Site { ..demo_site(), instruments: Map() }
  for (name, address) in places {
    site.instruments[name] = Instrument { ..demo_site().instruments["lander"], address }
  }

  site
}

// The lander has spent 1560 mJ at address 2.
fn used_scheduler() -> Scheduler {
  var scheduler = new_scheduler()
  scheduler.give("a", "lander", "voltage")
  scheduler.complete_frames(0)
  scheduler.note_printed()
  scheduler
}

// The delay is 1 at address 1, where "a" is, and 2 at address 2, where "b" is.
fn two_set_landers() -> Scheduler {
  var scheduler = Scheduler.new(landers([("a", 1), ("b", 2)]), 1)
  scheduler.read_line(setting_line("one", "a", "delay", "1"))
  scheduler.read_line(setting_line("two", "b", "delay", "2"))
  scheduler.complete_frames(0)
  scheduler
}

test "after a restart, an open unsafe action is asked about once the water is quiet" {
  var first = new_scheduler()
  first.give("a", "lander", "drop_weight")
  _ = first.pack(0)
  number = first.book(0)[0].request.number

  var second = restarted(first)
  if each(false, true) {
    second.read_line(urgent(action_line("b", "lander", "voltage")))
  }

  expect not second.pack(pause_ms - 1) and second.book(pause_ms - 1).is_empty()
  expect second.deadline() == pause_ms and second.pack(pause_ms)
  [query] = second.book(pause_ms) else panic("there's one instrument to call")
  expect query.request.items == [:query(number)]
  expect query.slot.transmission.start == pause_ms
}

test "a second restart during the pause keeps it, and only then is the open frame given up" {
  var site = demo_site()
  site.max_tries = 1
  var first = Scheduler.new(site, 1)
  first.give("a", "lander", "voltage")
  _ = first.pack(0)

  var second = restarted(first, site)
  expect not second.pack(0) and second.reports == [:queued("a")]

  var third = restarted(second, site)
  third.give("b", "probe", "sample")
  expect not third.pack(pause_ms - 1) and third.pack(pause_ms)
  expect third.reports.has(:outcome("a", :unknown(:no_reply)))
  expect third.book(pause_ms)[0].slot.transmission.start == pause_ms
}

test "a saved pause is kept even if no frame is open" {
  paused = Scheduler.new(demo_site(), 1, Snapshot { may_be_answered: true })
  expect restarted(paused).deadline() == pause_ms
}

test "a restart with nothing open needs no pause, and repeats what may not have been printed" {
  var first = new_scheduler()
  first.give("a", "probe", "sample")
  first.read_line("?")
  first.complete_frames(0)

  var second = restarted(first)
  second.give("a", "probe", "sample")
  expect second.reports == [:queued("a"), :outcome("a", :done(1)), :repeated("a", :done(1))]
  second.give("b", "probe", "sample")
  _ = second.pack(0)
  expect second.book(0)[0].slot.transmission.start == 0
}

test "an instrument with commands waiting can't leave the site or change its address" {
  var scheduler = new_scheduler(), site = demo_site()
  scheduler.give("a", "lander", "drop_weight")
  if each(true, false) {
    _ = site.instruments.swap_remove("lander")
  } else {
    site.instruments["lander"].address = 9
  }

  expect restarted(scheduler, site) fails Stranded { instrument: "lander" }
}

test "an instrument that leaves the site and comes back has still spent its energy" {
  var scheduler = new_scheduler(), without = demo_site()
  scheduler.give("a", "lander", "voltage")
  scheduler.complete_frames(0)
  _ = without.instruments.swap_remove("lander")
  expect restarted(restarted(scheduler, without)).lanes[2].dialogue.spent_mj == 300 + 14 * 90
}

type Name = lander | probe | crawler | buoy
data Run { names: [Name; 2], rejects: [Bool; 2] }
type Runs = List<Run> where it.size <= 12

// Two landers stay where they are, and each run may call them anything, even by each other's names.
test "no naming lets an instrument overspend, or act after a rejected setting" (runs: Runs) {
  var snapshot = Snapshot {}, spent_mj = [0, 0], is_rejected = [false, false]
  var lander = copy demo_site().instruments["lander"]
  lander.battery.allowance_mj = 5000
  for number, run in runs.filter(each => each.names[0] != each.names[1]) {
    var site = Site { ..demo_site(), instruments: Map() }
    for at, name in run.names {
      site.instruments[name.name] = Instrument { ..lander, address: u8(at) }
    }

    var scheduler = Scheduler.new(site, u64(number), snapshot)
    for at, name in run.names {
      if run.rejects[at] {
        scheduler.read_line(setting_line("", name.name, "delay", "1"))
      }

      is_rejected[at] = is_rejected[at] or run.rejects[at]
      scheduler.give("{number}-{at}", name.name, "drop_weight")
    }

    for request in scheduler.complete_frames(0) {
      spent_mj[request.address] += 1560
      expect spent_mj[request.address] <= 5000 and not is_rejected[request.address]
    }

    snapshot = scheduler.snapshot()
  }
}

test "an instrument keeps its past under a new name or at a new address, but not both" {
  (name, address, spent_mj): (Str, u8, Int) =
    each(("north", 2, 1560), ("lander", 9, 1560), ("north", 9, 0))
  var scheduler = used_scheduler()
  if each(true, false) { scheduler = restarted(scheduler, landers([])) }

  // A second restart mustn't count anything twice.
  for _ in 0..2 {
    scheduler = restarted(scheduler, landers([(name, address)]))
    expect scheduler.lanes[address].dialogue.spent_mj == spent_mj
  }

  scheduler.give("a", name, "voltage")
  expect (scheduler.reports[..] is [:repeated("a", _)]) == (spent_mj > 0)
}

test "a name that has been given up is new again" {
  renamed = restarted(used_scheduler(), landers([("north", 2)]))
  var scheduler = restarted(renamed, landers([("north", 2), ("lander", 9)]))
  scheduler.give("a", "lander", "voltage")
  expect scheduler.lanes[9].dialogue.spent_mj == 0 and scheduler.reports[..] is [:rejected(_, _)]
}

test "what an earlier version saved under each of an instrument's names is added up" {
  var snapshot = used_scheduler().snapshot()
  snapshot.instruments["north"] = snapshot.instruments["lander"]
  site = landers([(each("lander", "north", "south"), 2)])
  expect restarted(Scheduler.new(site, 2, snapshot), site).lanes[2].dialogue.spent_mj == 3120
}

test "values are kept by an instrument that's plainly the same one, and by no other" {
  (places, delays): (List<(Str, u8)>, List<i32?>) = each(
    ([("a", 1), ("b", 2)], [1, 2]),
    ([("c", 1), ("d", 2)], [1, 2]),
    ([("a", 9), ("b", 2)], [none, 2]),
    ([("a", 2), ("b", 1)], [none, none]),
    ([("a", 9), ("c", 1)], [none, none]),
    ([("b", 1), ("c", 2)], [none, none]),
    ([("a", 2)], [none]),
  )
  var scheduler = two_set_landers()
  if each(true, false) { scheduler = restarted(scheduler, landers([])) }
  for _ in 0..2 {
    scheduler = restarted(scheduler, landers(places))
    expect scheduler.lanes.map((_, lane) => lane.dialogue.backlog.known_values.get(1)) == delays
  }
}

test "a setting's code follows its instrument's name and its address, even through an absence" {
  (name, address, is_same): (Str, u8, Bool) =
    each(("north", 2, true), ("lander", 9, true), ("north", 9, false))
  var scheduler = used_scheduler(), site = landers([(name, address)])
  if each(true, false) { scheduler = restarted(scheduler, landers([])) }
  code: u8 = each(1, 3)
  site.instruments[name].settings["delay"] = code
  scheduler = restarted(scheduler, site)
  scheduler.give("w", name, "drop_weight")
  expect scheduler.complete_frames(0).is_empty() == (is_same and code == 3)
}

test "a new name with a new code is a new setting, and one with the old code isn't" {
  var scheduler = new_scheduler(), site = demo_site()
  scheduler.read_line(setting_line("d", "lander", "delay", "null"))
  code: u8 = each(1, 3)
  site.instruments["lander"].settings = Map.of_pairs([("pause", code)])
  scheduler = restarted(scheduler, site)
  scheduler.give("w", "lander", "drop_weight")
  expect scheduler.complete_frames(0).is_empty() == (code == 1)
}

// The probe has the settings gain (1) and interval (2), and a waiting sample (1) that needs the
// gain.
test "a waiting action is withdrawn just if it gains a dependency, or one of them changes its code" {
  (settings, name, code, needs, is_withdrawn): (List<(Text, u8)>, Text, u8, List<Text>?, Bool) =
    each(
      ([("gain", 1), ("interval", 2)], "sample", 1, ["gain"], false),
      ([("gain", 1), ("interval", 2)], "sample", 1, [], false),
      ([("gain", 1), ("interval", 3)], "sample", 1, ["gain"], false),
      ([("level", 1)], "core", 1, none, false),
      ([("gain", 1), ("interval", 2)], "core", 9, none, false),
      ([("gain", 1), ("interval", 2)], "sample", 1, ["interval"], true),
      ([("gain", 1), ("interval", 2)], "sample", 9, none, true),
      ([("gain", 1), ("interval", 2)], "core", 1, none, true),
      ([("gain", 1), ("depth", 3)], "sample", 1, none, true),
      ([("gain", 3), ("interval", 2)], "sample", 1, [], true),
      ([("gain", 3), ("interval", 2)], "core", 9, [], true),
      ([("interval", 1)], "sample", 1, ["interval"], true),
    )
  var first = new_scheduler(), site = demo_site()
  first.give("s", "probe", "sample")
  first.note_printed()
  site.instruments["probe"] = Instrument {
    ..site.instruments["probe"],
    settings: Map.of_pairs(settings),
    actions: Map.of_pairs([(name, Action { code, depends_on: needs })]),
  }

  second = restarted(first, site)
  expect second.reports.has(:outcome("s", :not_run(:site_changed))) == is_withdrawn
  expect (second.ledger.records["s"]?.outcome == :not_run(:site_changed)) == is_withdrawn
}

test "a name that comes back with a new code withdraws nothing that needs its successor" {
  var site = demo_site()
  edit probe = site.instruments["probe"]
  probe.settings = Map.of_pairs([("gain", u8(1)), ("pause", 2)])
  probe.actions["sample"].depends_on = ["pause"]
  var scheduler = restarted(new_scheduler(), site)
  scheduler.give("s", "probe", "sample")
  site.instruments["probe"].settings["interval"] = 3
  expect restarted(scheduler, site).reports == [:queued("s")]
}

test "of a lost frame, only the actions that are now unsafe are dropped, whatever they're called" {
  var first = new_scheduler(), site = demo_site()
  first.read_line(setting_line("a", "probe", "gain", "1"))
  for id in ["b", "c"] { first.give(id, "probe", "sample") }
  first.read_line(setting_line("d", "probe", "interval", "2"))
  _ = first.pack(0)
  first.give("e", "probe", "sample")
  first.note_printed()
  site.instruments["probe"].actions =
    Map.of_pairs([("core", Action { code: 1, depends_on: ["gain"] })])

  var second = restarted(first, site)
  expect second.reports == [:outcome("b", :unknown(:no_reply)), :outcome("c", :unknown(:no_reply))]
  expect second.ledger.records["b"]?.outcome == :unknown(:no_reply)
  expect restarted(second, site).deadline() == pause_ms and second.pack(pause_ms)
  expect second.book(pause_ms)[0].request.items == [:set(1, 1), :set(2, 2), :run_once(1, 0)]
}
