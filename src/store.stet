// Keeps the ledger in a folder.
import error
import io
import json
import ./ledger { Ledger }

// Keeps other runs from changing the ledger until the result is dropped. Returns none if one is.
pub fn lock(folder: Path) -> io.Lock? {
  io.make_folders(folder)
  io.lock("{folder}/", 0s) catch io.Error { reason: :busy, .. } { none }
}

pub fn load(folder: Path) -> Ledger {
  saved = io.read("{folder}/ledger.json") catch io.Error { reason: :missing, .. } {
    return Ledger()
  }

  json.decode_saved<Ledger>(saved) catch e { fail error.other("ledger.json is damaged: {e}") }
}

pub fn save(folder: Path, book: Ledger) {
  claim if succeeds {
    last io.save(_, bytes) returned _ and json.spells(bytes, book)
  }

  io.save("{folder}/ledger.json", json.encode(book))
}
