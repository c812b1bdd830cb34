// consolidate: groups customers' waiting parcels into boxes, and buys their shipping labels.
import cli
import io
import json
import settings
import system
import ./plan { Item }
import ./report
import ./tariff { Tariff }
import ./warehouse

// Groups customers' waiting parcels into boxes, and buys their shipping labels.
data Options {
  tariff: cli.File?,  // the shop's prices and limits (default: tariff.json)
  command: Command,
}

type Command =
  | plan  // show the boxes that are due, and order nothing

Options is cli.Cli { command as "COMMAND" }

table Exit     | code: u8 {
  done         | 0
  needs_person | 1
  cannot_start | 2
  unfinished   | 3
}

// A failure that ends the run.
data Stop { exit: Exit, message: Text }

fn cannot_start(message: Str) -> Stop { Stop { exit: :cannot_start, message } }

fn read_tariff(options: Options) -> Tariff {
  path: Path = options.tariff?.path() else "tariff.json"
  settings.json_file<Tariff>(path) catch e { fail cannot_start("{e}") }
}

fn print(text: Str) {
  io.write_stdout(text) catch e {
    fail Stop { exit: :unfinished, message: "the report is incomplete: {e}" }
  }
}

fn preview(prices: Tariff) -> Exit {
  depot = warehouse.from_env() catch e { fail cannot_start("{e}") }
  shelf = depot.shelf() catch e {
    fail Stop { exit: :unfinished, message: "can't list the parcels: {e.operator_message()}" }
  }

  grouping = plan.pack_due(shelf.map(parcel => Item(parcel)), prices, Clock.now())
  print(report.preview(grouping))
  if grouping.too_heavy.is_empty() { :done } else { :needs_person }
}

fn run(options: Options) -> Exit {
  match options.command {
    :plan => preview(read_tariff(options))
  }
}

fn main() -> u8 {
  options = cli.read<Options>("consolidate") catch e { return cli.report(e) }
  exit = run(options) catch stop {
    return io.report(stop.exit.code, "consolidate: {system.unquoted_line(stop.message)}")
  }

  exit.code
}
