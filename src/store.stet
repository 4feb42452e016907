// The worker's state folder. It holds one snapshot, which is replaced whole, with a checksum.
import bytes
import cores
import crc
import error
import io
import ./scheduler { Scheduler }
import ./snapshot { Snapshot }

pub unique type Store { file: Path, _lock: io.Lock }

pub fn Store.open(folder: Path) -> Store {
  io.make_folders(folder)
  lock = io.lock("{folder}/", 0s) catch io.Error { reason: :busy, .. } {
    fail error.other("another worker is using {folder.display()}")
  }

  Store { file: "{folder}/snapshot", _lock: lock }
}

pub fn Store.load(self) -> Snapshot {
  contents = io.read(@file) catch io.Error { reason: :missing, .. } { return Snapshot {} }
  decode(contents) else fail error.other("{@file.display()} is damaged")
}

// Once this returns, the state will survive a power cut.
pub fn Store.save(self, scheduler: Scheduler) {
  // A long queue takes long enough to encode that frames would miss their slots meanwhile.
  contents = cores.compute(() => encode(scheduler.snapshot())) else fail error.other("canceled")
  io.save(@file, contents)
}

fn encode(snapshot: Snapshot) -> List<u8> {
  var contents = bytes.encode(snapshot)
  contents.put_be32(crc.crc32(0, contents))
  contents
}

fn decode(contents: [u8]) -> Snapshot? {
  end = contents.size - 4
  checksum = try contents.be32(end)
  if checksum != crc.crc32(0, contents[..end]) { return none }
  bytes.try_decode<Snapshot>(contents[..end])
}
