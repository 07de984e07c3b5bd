// The folder in which the keeper keeps its record and its board. Only one keeper can use it at a
// time.
import error
import io
import json
import ./keeper { Record }

pub type Folder { path: Path, _lock: io.Lock, pub readonly record: Record, board: Text = "" }

pub fn Folder.open(path: Path) -> Folder {
  io.make_folders(path)
  lock = io.lock("{path}/lock", 0s) catch io.Error { reason: :busy, .. } {
    fail error.other("another keeper is using {path.display()}")
  }

  Folder { path, _lock: lock, record: load("{path}/record.json") }
}

// A damaged record isn't taken for an empty one, which would use notice numbers a second time.
fn load(file: Path) -> Record {
  saved = io.read(file) catch io.Error { reason: :missing, .. } { return Record.new() }
  json.decode<Record>(saved) catch e { fail error.other("{file.display()} is damaged: {e}") }
}

pub fn Folder.save(edit self, take record: Record) {
  claim if succeeds and old record != old @record { io.save returned _ }

  if record == @record { return }
  io.save("{@path}/record.json", json.encode(record))
  @record = record
}

// The board is made afresh each minute, so it needn't outlast a power cut.
pub fn Folder.post_board(edit self, take board: Text) {
  if board == @board { return }

  file: Path = "{@path}/board.txt"
  io.save(file, board, durable: false) catch e {
    // No board is safer than one whose advice may have been withdrawn.
    io.remove(file, durable: false)
    @board = ""
    fail e
  }

  @board = board
}
