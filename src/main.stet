// consolidate: groups customers' waiting parcels into boxes, and buys their shipping labels.
import cli
import error
import io
import settings
import system
import time { Date }
import unix { Stderr }
import web
import ./calls
import ./carrier
import ./ledger { Ledger }
import ./orders { Order }
import ./parcel { Name, ParcelId }
import ./report
import ./requests { NotStopped, Requests }
import ./shipping
import ./store
import ./tariff { Mode, Tariff }
import ./warehouse

// With these, the claims on `advance` and `perform` cover every call that changes a box or a label.
claim never uses network except [calls.advance, warehouse.Warehouse.shelf]
claim never uses carrier.Carrier.buy except [calls.advance]
claim never uses calls.advance except [shipping.Session.perform]

// No call accepts a reply of more than 256 MiB.
claim before web.Client.request(_, _, call) { call.max_body <= 256 << 20 }
claim before web.Client.open(_, _, call, _) { call.max_body <= 256 << 20 }

// Groups customers' waiting parcels into boxes, and buys their shipping labels.
data Options {
  tariff: cli.File?,  // the shop's tariff and limits (default: tariff.json)
  data: cli.File?,    // the folder for the ledger and the requests (default: data)
  command: Command,
}

type Command =
  | plan  // show the boxes that are due, and order nothing
  | ship(Timing)  // order the boxes that are due, and label those that are packed
  | status(owner: Text?)  // show every order, or one customer's
  | hold(owner: Name, date: Date)  // start no new order for a customer before a day, in UTC
  | rush(owner: Name)  // send the parcels that a customer has now, without waiting for more
  | stop(parcel: ParcelId)  // keep a parcel out of every box
  | resume(parcel: ParcelId)  // let a stopped parcel go again
  | via(owner: Name, way: Way)  // send a customer's parcels by air, by sea or either way
  | requests  // show the holds, the stops and the choices of air or sea

pub table Way | choice: Mode? {
  air         | :air
  sea         | :sea
  any         | none
}

data Timing is cli.Cli {
  wait: Duration = 30m,  // how long to wait for the warehouse
  poll: Interval = 15s,  // how often to ask it
}

type Interval = Duration where it > 0s, "has to be more than 0s"

Options is cli.Cli { command as "COMMAND" }

table Exit     | code: u8 {
  done         | 0
  needs_person | 1
  cannot_start | 2
  unfinished   | 3
}

// A failure that ends the run.
data Abort { exit: Exit, message: Text }

fn cannot_start(message: Str) -> Abort { Abort { exit: :cannot_start, message } }

fn cannot_save(failure: io.Error) -> Abort {
  Abort { exit: :unfinished, message: "can't save the ledger: {failure}" }
}

fn read_tariff(options: Options) -> Tariff {
  path: Path = options.tariff?.path() else "tariff.json"
  settings.json_file<Tariff>(path) catch e { fail cannot_start("{e}") }
}

fn read_ledger(folder: Path) -> Ledger {
  store.load(folder) catch e { fail cannot_start("{e}") }
}

fn read_requests(folder: Path) -> Requests {
  store.load_requests(folder) catch e { fail cannot_start("{e}") }
}

fn print(text: Str) {
  io.write_stdout(text) catch e {
    fail Abort { exit: :unfinished, message: "the report is incomplete: {e}" }
  }
}

fn print_orders(book: Ledger, is_wanted: fn(Order) -> Bool) {
  print(orders.all_in(book).filter(is_wanted).map(order => report.statement(order)).join("\n"))
}

// Each is only told once, so a line that can't be written is left for the next run.
fn print_mishaps(book: Ledger) {
  for id in book.mishaps.keys().sorted() {
    if Stderr.write("consolidate: {report.how_it_left(book.boxes[id])}\n") is not :done {
      fail Abort { exit: :unfinished, message: "the report is incomplete" }
    }
  }
}

fn preview(folder: Path, tariff: Tariff) -> Exit {
  (book, wanted) = (read_ledger(folder), read_requests(folder))
  depot = warehouse.from_env() catch e { fail cannot_start("{e}") }
  shelf = depot.shelf() catch e {
    fail Abort { exit: :unfinished, message: "can't list the parcels: {e.operator_message()}" }
  }

  proposal = orders.propose(book, shelf.parcels, tariff, wanted, Clock.now())
  print(report.preview(proposal, shelf.bad_entries))
  if proposal.escalated.is_empty() and shelf.bad_entries.is_empty() { :done } else { :needs_person }
}

fn ship(folder: Path, tariff: Tariff, timing: Timing) -> Exit {
  claim if succeeds and result is :done {
    last shipping.Session.needs_person returned false
      and last shipping.Session.has_work_left returned false
  }

  // An order only counts as reported once the report has been printed.
  claim before shipping.Session.note_reported(_) {
    io.write_stdout returned _ and print_mishaps returned _
  }

  servers = (calls.Servers {
    warehouse: warehouse.from_env(),
    carrier: carrier.from_env(),
  }) catch e {
    fail cannot_start("{e}")
  }

  _lock = (store.lock(folder) catch e { fail cannot_start("{e}") })
    else fail Abort { exit: :unfinished, message: "another run is shipping" }

  var session = shipping.Session(folder, tariff, servers, read_ledger(folder))
  session.run(timing.wait, timing.poll) catch e {
    fail match e {
      error.Error(unreadable) => cannot_start("{unreadable}")
      io.Error(failure) => cannot_save(failure)
    }
  }

  print_orders(session.book, order => {
    session.book.unreported.has(order.number) or order.boxes.any(box => not box.is_closed())
  })

  print_mishaps(session.book)
  for notice in session.notices() { io.print_error("consolidate: {notice}") }
  needs_person = session.needs_person()
  session.note_reported() catch e { fail cannot_save(e) }
  if needs_person { return :needs_person }
  if session.has_work_left() { :unfinished } else { :done }
}

// Saves a request, and only then prints the line that confirms it.
fn record(
  folder: Path,
  change: readonly fn(edit Requests, Moment) -> Text fails NotStopped,
) -> Exit {
  claim before io.write_stdout(_) { io.update returned _ }

  _ = read_requests(folder)  // Running it again wouldn't mend a folder or file that can't be read.
  confirmation = store.change_requests(folder, change) catch e {
    fail match e {
      NotStopped { parcel } => Abort { exit: :needs_person, message: "{parcel} isn't stopped" }
      error.Error(damage) => cannot_start("{damage}")
      io.Error(failure) => Abort { exit: :unfinished, message: "can't save the request: {failure}" }
    }
  }

  print("{confirmation}\n")
  :done
}

fn stop_parcel(folder: Path, parcel: ParcelId) -> Exit {
  if read_ledger(folder).left_in(parcel) is some(box) {
    fail Abort { exit: :needs_person, message: "{parcel} left in box {box}" }
  }

  record(folder, (edit wanted, _) => {
    wanted.stop(parcel)
    report.stop_line(parcel)
  })
}

fn run(options: Options) -> Exit {
  folder: Path = options.data?.path() else "data"
  match options.command {
    :plan => preview(folder, read_tariff(options))
    :ship(timing) => ship(folder, read_tariff(options), timing)
    :status(owner) => {
      print_orders(read_ledger(folder), order => owner is none or owner == order.owner)
      :done
    }
    :hold(owner, date) => record(folder, (edit wanted, now) => {
      wanted.hold(owner, date, now)
      report.hold_line(owner, wanted.hold_on(owner, now))
    })
    :rush(owner) => record(folder, (edit wanted, now) => {
      wanted.rush(owner, now)
      "{owner} is rushed."
    })
    :stop(parcel) => stop_parcel(folder, parcel)
    :resume(parcel) => record(folder, (edit wanted, _) => {
      wanted.resume(parcel)
      "{parcel} is resumed."
    })
    :via(owner, way) => record(folder, (edit wanted, _) => {
      wanted.choose(owner, way.choice)
      report.choice_line(owner, way.choice)
    })
    :requests => {
      print(report.requests_in_force(read_requests(folder), Clock.now()))
      :done
    }
  }
}

pub fn main() -> u8 {
  options = cli.read<Options>("consolidate") catch e { return cli.report(e) }
  exit = run(options) catch abort {
    return io.report(abort.exit.code, "consolidate: {system.unquoted_line(abort.message)}")
  }

  exit.code
}
