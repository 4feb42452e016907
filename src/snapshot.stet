// What the worker saves, and what the snapshots of its earlier versions mean.
import bytes { Bytes }
import ./backlog { Backlog }
import ./dialogue { Dialogue }
import ./ledger { Ledger }
import ./limit_clock { Reading }
import ./reports { Report }

// What has to outlast the worker. Slots and travel estimates don't, since the ship may have moved.
pub data Snapshot {
  instruments: Map<Text, SavedInstrument> = Map(),
  reports: List<Report> = [],
  ledger: Ledger = Ledger.new(),
  may_be_answered: Bool = false,
  clock: Reading = Reading {},
}

pub Snapshot is Bytes {
  is_saved = true
  version = 2
  fn upgrade(take old: SnapshotV1) -> Snapshot {
    SnapshotV1 { instruments, reports, used_ids, may_be_answered } = take old
    Snapshot { instruments, reports, ledger: Ledger.of_bare_ids(used_ids), may_be_answered }
  }
}

data SnapshotV1 {
  instruments: Map<Text, SavedInstrument> = Map(),
  reports: List<Report> = [],
  used_ids: Set<Text> = Set(),
  may_be_answered: Bool = false,
}

pub SnapshotV1 is Bytes

pub data SavedInstrument { address: u8, dialogue: Dialogue }

// Returns the values that this version would have saved as known.
pub fn SavedInstrument.known_values(self) -> Map<u8, i32> {
  backlog = @dialogue.backlog
  if @may_predate_forgetting() { undisputed_values(backlog) } else { backlog.known_values }
}

// Earlier versions didn't forget a value that was asked for outright or rejected. Their snapshots
// have today's version number, and a retired instrument is saved again just as it was read, so the
// only sign of one is that it has no codes, which came in the same release.
fn SavedInstrument.may_predate_forgetting(self) -> Bool { @dialogue.codes.is_empty() }

// Leaves out the settings that have failed, are missing or are wanted outright.
fn undisputed_values(backlog: Backlog) -> Map<u8, i32> {
  var disputed = backlog.failed_settings.union(backlog.missing_settings)
  for entry in backlog.entries {
    if entry.command.task is :set(setting, _) and not entry.command.if_changed {
      disputed.add(setting)
    }
  }

  var values = backlog.known_values
  values.retain((setting, _) => not disputed.has(setting))
  values
}
