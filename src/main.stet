// frugal CONFIG [--for DURATION]
//
// Samples the services that CONFIG lists, and writes their history to standard output.
import cli
import clock { Timer }
import io
import json
import settings
import system
import ./config { Config }
import ./meter { Meter, SystemMeter }
import ./processes { ProcFs, Processes }
import ./sampler { Sampler }
import ./warnings { Warnings }

// Monitors services within a fixed share of a processor, and prints a line of JSON each round.
data Options {
  config: cli.File,
  duration: RunTime?,  // stop after this long, such as 90s or 2h
}

Options is cli.Cli { config as "CONFIG", duration as "--for DURATION" }

type RunTime = Duration where it > 0s, "must be more than 0s"

// Signals are left to end the program. There's nothing to clean up, and catching them would need
// the runtime's extra threads, which make each wakeup cost about four times as much.
fn monitor(config: Config, duration: Duration) {
  // A round waits for the time that the sampler asked for.
  claim before Sampler.run_round(_) {
    after Sampler.run_round(_) returned _ { Sampler.next_start returned _ }
  }

  claim before Sampler.run_round(_) {
    not Sampler.run_round called
      or last Sampler.next_start returned start and last Meter.now returned now and now >= start
  }

  var sampler = Sampler(config), warnings = Warnings(config)
  loop {
    row = sampler.run_round()
    for warning in warnings.after(row) { Log.line("frugal: {warning}") }
    io.write_stdout(json.encode(row) + "\n")

    start = sampler.next_start()
    if start >= duration { return }
    while Meter.now() < start { _ = Timer.sleep(start - Meter.now()) }
  }
}

fn load_config() -> Config {
  settings.load(() => settings.read_json<Config>(cli.given<Options>().config.path()))
}

fn main() -> u8 {
  meter = SystemMeter()  // This comes first, so that reading the config is paid for too.
  options = cli.read<Options>("frugal") catch e { return cli.report(e) }
  config = load_config() catch e { return io.report(2, "frugal: {e}") }
  if config.mistake() is some(mistake) {
    return io.report(2, "frugal: {system.unquoted_line(mistake)}")
  }

  with Meter = meter, Processes = ProcFs() {
    monitor(config, options.duration else forever) catch e {
      return if e.reason is :closed {
        141
      } else {
        io.report(3, "frugal: the history can't be written: {e}")
      }
    }
  }

  0
}
