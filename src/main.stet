// frugal CONFIG [--for DURATION]
//
// Samples the services that CONFIG lists, and writes their history to standard output or a folder.
import cli
import clock { Timer }
import io
import settings
import system
import ./config { Config }
import ./keeper { Keeper }
import ./meter { Meter, SystemMeter }
import ./processes { ProcFs, Processes }
import ./sampler { Sampler }
import ./warnings { Warnings }

// Monitors services within a fixed share of a processor, and prints a line of JSON each round.
data Options {
  config: cli.File,
  duration: RunTime?,  // stop after this long, such as 90s or 2h
}

Options is cli.Cli { config as "CONFIG", duration as "--for DURATION" }

type RunTime = Duration where it > 0s, "must be more than 0s"

// Signals are left to end the program. There's nothing to clean up, and catching them would need
// the runtime's extra threads, which make each wakeup cost about four times as much.
fn monitor(config: Config, duration: Duration) {
  // A round waits for the time that the sampler asked for.
  claim before Sampler.run_round(_) {
    after Sampler.run_round(_) returned _ { Sampler.next_start returned _ }
  }

  claim before Sampler.run_round(_) {
    not Sampler.run_round called
      or last Sampler.next_start returned start and last Meter.now returned now and now >= start
  }

  var sampler = Sampler(config), warnings = Warnings(config)
  var kept = config.history.map(wanted => {
    Keeper.open(config, wanted, pause: () => wait_until(sampler.time_to_carry_on()))
  })

  loop {
    row = sampler.run_round()
    for warning in warnings.after(row) { Log.line("frugal: {warning}") }
    if edit kept is some(folder) { folder.add(row) } else { io.write_stdout(row.line()) }

    start = sampler.next_start()
    if start >= duration { return }
    wait_until(start)
  }
}

fn wait_until(time: Duration) {
  while Meter.now() < time { _ = Timer.sleep(time - Meter.now()) }
}

fn load_config() -> Config {
  settings.load(() => settings.read_json<Config>(cli.given<Options>().config.path()))
}

fn main() -> u8 {
  meter = SystemMeter()  // This comes first, so that reading the config is paid for too.
  options = cli.read<Options>("frugal") catch e { return cli.report(e) }
  config = load_config() catch e { return io.report(2, "frugal: {e}") }
  if config.mistake() is some(mistake) {
    return io.report(2, "frugal: {system.unquoted_line(mistake)}")
  }

  with Meter = meter, Processes = ProcFs() {
    monitor(config, options.duration else forever) catch e {
      return match e.reason {
        :closed => 141
        :busy if config.history is not none => io.report(3, "frugal: the history is in use: {e}")
        else => io.report(3, "frugal: the history can't be written: {e}")
      }
    }
  }

  0
}
