// Keeps the ledger and the customers' requests in a folder.
import error
import io
import json
import ./ledger { Ledger }
import ./requests { Requests }

// Keeps other runs from changing the ledger until the result is dropped. Returns none if one is.
pub fn lock(folder: Path) -> io.Lock? {
  io.make_folders(folder)
  io.lock("{folder}/", 0s) catch io.Error { reason: :busy, .. } { none }
}

pub fn load(folder: Path) -> Ledger {
  saved = io.read("{folder}/ledger.json") catch io.Error { reason: :missing, .. } {
    return Ledger()
  }

  json.decode_saved<Ledger>(saved) catch e { fail error.other("ledger.json is damaged: {e}") }
}

pub fn save(folder: Path, book: Ledger) {
  claim if succeeds {
    last io.save(_, bytes) returned _ and json.spells(bytes, book)
  }

  io.save("{folder}/ledger.json", json.encode(book))
}

pub fn load_requests(folder: Path) -> Requests {
  saved = io.read("{folder}/requests.json") catch e {
    if e.reason is :missing { return Requests() }
    fail error.other("can't read the requests: {e}")
  }

  decode_requests(saved)
}

fn decode_requests(saved: [u8]) -> Requests {
  json.decode_saved<Requests>(saved) catch e { fail error.other("requests.json is damaged: {e}") }
}

// Changes take turns with each other, but don't wait for a run's lock. Each is given the time of
// its turn, and its answer is returned once it has been saved.
pub fn change_requests<E>(
  folder: Path,
  change: readonly fn(edit Requests, Moment) -> Text fails E,
) -> Text {
  io.make_folders(folder)
  var answer = ""
  io.update("{folder}/requests.json", contents => {
    var wanted = if contents is some(saved) { decode_requests(saved) } else { Requests() }
    answer = change(edit wanted, Clock.now())
    json.encode(wanted).into_bytes()
  })

  answer
}
