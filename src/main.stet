// frugal CONFIG [--for DURATION]
// frugal show FOLDER [--from TIME] [--to TIME] [--service NAME] [--rates]
// frugal at FOLDER TIME [--rates]
//
// Samples the services that CONFIG lists, and writes their history to standard output or a folder.
// The commands look back through such a folder.
import cli
import clock { Timer }
import io
import settings
import system
import ./config { Config }
import ./keeper { Keeper }
import ./lookback { Latest, Selection, Time }
import ./meter { Meter, SystemMeter }
import ./packing { Packed, UnknownRow }
import ./processes { ProcFs, Processes }
import ./rates { Rates }
import ./reader
import ./sampler { Sampler }
import ./warnings { Warnings }

// Monitors services within a fixed share of a processor, and writes a row each round.
data Options {
  config: cli.File?,
  duration: RunTime?,  // stop after this long, such as 90s or 2h
  command: Command?,
}
  where config is not none or command is not none, "a CONFIG or a command is needed",
    duration is none or command is none, "--for only goes with a CONFIG"

Options is cli.Cli {
  config as "CONFIG", duration as "--for DURATION", command as "COMMAND"
}

type Command =
  | show(folder: cli.File, Selection, Extras)  // print the rows that a history's folder has kept
  | at(folder: cli.File, time: Time, Extras)   // print what was known at that moment

data Extras {
  rates: Bool,  // give each counter's rise per second
}

type RunTime = Duration where it > 0s, "must be more than 0s"

// Signals are left to end the program. There's nothing to clean up, and catching them would need
// the runtime's extra threads, which make each wakeup cost about four times as much.
fn monitor(config: Config, duration: Duration) {
  // A round waits for the time that the sampler asked for.
  claim before Sampler.run_round(_) {
    after Sampler.run_round(_) returned _ { Sampler.next_start returned _ }
  }

  claim before Sampler.run_round(_) {
    not Sampler.run_round called
      or last Sampler.next_start returned start and last Meter.now returned now and now >= start
  }

  var sampler = Sampler(config), warnings = Warnings(config)
  var kept = config.history.map(wanted => {
    Keeper.open(config, wanted, pause: () => wait_until(sampler.time_to_carry_on()))
  })

  loop {
    row = sampler.run_round()
    for warning in warnings.after(row) { Log.line("frugal: {warning}") }
    if edit kept is some(folder) {
      if folder.add(row, pause: () => wait_until(sampler.time_to_carry_on())) is :upset {
        Log.line(
          "frugal: the history was cleared, moved, cut or replaced, but the sampler carries on"
        )
      }
    } else {
      io.write_stdout(row.line())
    }

    start = sampler.next_start()
    if start >= duration { return }
    wait_until(start)
  }
}

fn wait_until(time: Duration) {
  while Meter.now() < time { _ = Timer.sleep(time - Meter.now()) }
}

fn load_config() -> Config {
  settings.load(() => {
    file = cli.given<Options>().config else panic("there's no command, so there's a config")
    settings.read_json<Config>(file.path())
  })
}

fn sample(meter: SystemMeter, duration: Duration) -> u8 {
  config = load_config() catch e { return io.report(2, "frugal: {e}") }
  if config.mistake() is some(mistake) {
    return io.report(2, "frugal: {system.unquoted_line(mistake)}")
  }

  with Meter = meter, Processes = ProcFs() {
    monitor(config, duration) catch e {
      return match e.reason {
        :closed => 141
        :busy if config.history is not none => io.report(3, "frugal: the history is in use: {e}")
        else => io.report(3, "frugal: the history can't be written: {e}")
      }
    }
  }

  0
}

// Returns whether it met damage. Any rates have followed every row so far, printed or not.
fn read_history(
  folder: Path,
  extras: Extras,
  handle: fn(Packed, Rates?) fails io.Error | UnknownRow,
) -> Bool {
  var is_damaged = false, rates = if extras.rates { Rates() } else { none }
  reader.each_row(
    folder,
    warn: loss => {
      Log.line("frugal: {loss.warning()}")
      if loss.is_damage() { is_damaged = true }
    },
    handle: (packed, follows_loss) => {
      if edit rates is some(followed) { followed.follow(packed, follows_loss) }
      handle(packed, rates)
    },
  )

  is_damaged
}

fn exit_code(is_damaged: Bool, has_row: Bool) -> u8 {
  if is_damaged { 3 } else if has_row { 0 } else { 1 }
}

fn show(folder: Path, selection: Selection, extras: Extras) -> u8 {
  claim never uses files except [files.read]

  var has_row = false
  is_damaged = read_history(folder, extras, (packed, rates) => {
    row = selection.apply(packed, rates) else return
    io.write_stdout(row.line())
    has_row = true
  })

  exit_code(is_damaged, has_row)
}

fn at(folder: Path, moment: Time, extras: Extras) -> u8 {
  claim never uses files except [files.read]

  var latest = Latest(moment)
  is_damaged = read_history(folder, extras, (packed, rates) => latest.consider(packed, rates))
  known = latest.known()
  if known is some(row) { io.write_stdout(row.line()) }
  exit_code(is_damaged, has_row: known is not none)
}

fn main() -> u8 {
  meter = SystemMeter()  // This comes first, so that reading the config is paid for too.
  options = cli.read<Options>("frugal") catch e { return cli.report(e) }
  command = options.command else return sample(meter, options.duration else forever)
  match command {
    :show(folder, selection, extras) => show(folder.path(), selection, extras)
    :at(folder, moment, extras) => at(folder.path(), moment, extras)
  } catch e {
    match e {
      io.Error { reason: :closed, .. } => 141
      io.Error(error) => io.report(3, "frugal: {error}")
      UnknownRow(_) => io.report(3, "frugal: the history has a row that this version can't read")
    }
  }
}
