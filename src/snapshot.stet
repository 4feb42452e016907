// What the worker saves, and what the snapshots of its earlier versions mean.
import bytes { Bytes }
import ./dialogue { Dialogue }
import ./ledger { Ledger }
import ./limit_clock { Reading }
import ./reports { Report }

// What has to outlast the worker. Slots and travel estimates don't, since the ship may have moved.
pub data Snapshot {
  instruments: Map<Text, SavedInstrument> = Map(),
  reports: List<Report> = [],
  ledger: Ledger = Ledger.new(),
  may_be_answered: Bool = false,
  clock: Reading = Reading {},
}

pub Snapshot is Bytes {
  is_saved = true
  version = 2
  fn upgrade(take old: SnapshotV1) -> Snapshot {
    SnapshotV1 { instruments, reports, used_ids, may_be_answered } = take old
    Snapshot { instruments, reports, ledger: Ledger.of_bare_ids(used_ids), may_be_answered }
  }
}

data SnapshotV1 {
  instruments: Map<Text, SavedInstrument> = Map(),
  reports: List<Report> = [],
  used_ids: Set<Text> = Set(),
  may_be_answered: Bool = false,
}

pub SnapshotV1 is Bytes

pub data SavedInstrument { address: u8, dialogue: Dialogue }
