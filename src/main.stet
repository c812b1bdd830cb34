// consolidate: groups customers' waiting parcels into boxes, and buys their shipping labels.
import cli
import io
import json
import settings
import system
import ./ledger { Ledger }
import ./orders
import ./report
import ./shipping
import ./store
import ./tariff { Tariff }
import ./warehouse

// Groups customers' waiting parcels into boxes, and buys their shipping labels.
data Options {
  tariff: cli.File?,  // the shop's prices and limits (default: tariff.json)
  data: cli.File?,    // the folder for the ledger (default: data)
  command: Command,
}

type Command =
  | plan  // show the boxes that are due, and order nothing
  | ship  // order the boxes that are due

Options is cli.Cli { command as "COMMAND" }

table Exit     | code: u8 {
  done         | 0
  needs_person | 1
  cannot_start | 2
  unfinished   | 3
}

// A failure that ends the run.
data Stop { exit: Exit, message: Text }

fn cannot_start(message: Str) -> Stop { Stop { exit: :cannot_start, message } }

fn read_tariff(options: Options) -> Tariff {
  path: Path = options.tariff?.path() else "tariff.json"
  settings.json_file<Tariff>(path) catch e { fail cannot_start("{e}") }
}

fn read_ledger(folder: Path) -> Ledger {
  store.load(folder) catch e { fail cannot_start("{e}") }
}

fn print(text: Str) {
  io.write_stdout(text) catch e {
    fail Stop { exit: :unfinished, message: "the report is incomplete: {e}" }
  }
}

fn preview(folder: Path, prices: Tariff) -> Exit {
  book = read_ledger(folder)
  depot = warehouse.from_env() catch e { fail cannot_start("{e}") }
  shelf = depot.shelf() catch e {
    fail Stop { exit: :unfinished, message: "can't list the parcels: {e.operator_message()}" }
  }

  proposal = orders.propose(book, shelf, prices, Clock.now())
  print(report.preview(proposal))
  if proposal.too_heavy.is_empty() { :done } else { :needs_person }
}

fn ship(folder: Path, prices: Tariff) -> Exit {
  depot = warehouse.from_env() catch e { fail cannot_start("{e}") }
  _lock = (store.lock(folder) catch e { fail cannot_start("{e}") })
    else fail Stop { exit: :unfinished, message: "another run is shipping" }

  var session = shipping.Session(folder, prices, depot, read_ledger(folder))
  session.run() catch e {
    fail Stop { exit: :unfinished, message: "can't save the ledger: {e}" }
  }

  problems = session.problems()
  for problem in problems { io.print_error("consolidate: {problem}") }
  if session.needs_person() {
    :needs_person
  } else if problems.is_empty() {
    :done
  } else {
    :unfinished
  }
}

fn run(options: Options) -> Exit {
  folder: Path = options.data?.path() else "data"
  match options.command {
    :plan => preview(folder, read_tariff(options))
    :ship => ship(folder, read_tariff(options))
  }
}

fn main() -> u8 {
  options = cli.read<Options>("consolidate") catch e { return cli.report(e) }
  exit = run(options) catch stop {
    return io.report(stop.exit.code, "consolidate: {system.unquoted_line(stop.message)}")
  }

  exit.code
}
