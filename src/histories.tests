// Makes up rows, and keeps them in the folder "h" of a fake disk.
import system { FakeDisk }
import ./config { Config, HistoryConfig, MaxKb, ServiceConfig, Wanted }
import ./keeper { Keeper }
import ./measurement { Entry }
import ./packing { Heading }
import ./rows { FileRow, Row, ServiceRow }

with Fs, Disk, FileInfo, FileControl = FakeDisk.new()

pub fn relay(names: [Text], max_kb: MaxKb) -> Config {
  services = names.map(name => ServiceConfig {
    name,
    process: name,
    measurements: [
      Wanted { metric: :rss_kb, deadline_seconds: 5s },
      Wanted { metric: :cpu_ms },
      Wanted { metric: :open_files },
      Wanted { metric: :pss_kb },
    ],
  })

  Config { cpu_percent: 0.5, services, history: HistoryConfig { folder: "h", max_kb } }
}

pub fn numbered(count: Size, max_kb: MaxKb) -> Config {
  relay(List.filled_by(count, i => "s{i}"), max_kb)
}

pub fn open_keeper(config: Config) -> Keeper {
  Keeper.open(config, config.history else panic("it has one"), () => {})
}

// A row's `elapsed_ms` is its number. Its values move as far as they can, so it packs badly.
pub fn made_up_rows(config: Config, first: Size, count: Size) -> List<Row> {
  heading = Heading(config, max_kb: 64)
  List.filled_by(count, i => {
    number = first + i
    wild = (number % 2) << 55
    Row {
      time: Moment.from_seconds(1_800_000_000 + number),
      elapsed_ms: number,
      cpu_used_us: wild,
      balance_us: -wild,
      required_percent: 0.1,
      schedule: :on_time,
      services: heading.services.map(service => ServiceRow {
        name: service.name,
        pid: wild,
        checked_age_ms: none,
        values: service.values.map(value => {
          Entry { metric: value.metric, value: wild, age_ms: wild, fresh: true, problem: none }
        }),
        files: service.files.map(file => FileRow { file, reads: wild, cost_us: wild }),
      }),
    }
  })
}

// Nobody has interfered, so it mustn't say that anyone has.
pub fn add_row(edit keeper: Keeper, row: Row) {
  condition = keeper.add(row, () => {})  // Inside the `expect`, a failure couldn't be caught.
  expect condition == :intact
}

// One run of the sampler.
pub fn keep(config: Config, rows: [Row]) {
  var keeper = open_keeper(config)
  for row in rows { add_row(edit keeper, row) }
}

// These rows take about 1 KB each.
pub fn large_rows(first: Size, count: Size) -> List<Row> {
  made_up_rows(numbered(8, max_kb: 64), first, count)
}

pub fn keep_large_rows(first: Size, count: Size) {
  keep(numbered(8, max_kb: 64), large_rows(first, count))
}

// `path` is its key on the fake disk.
pub data HistoryFile { path: Text, size: Size }

pub fn HistoryFile.name(self) -> Str { @path.trim_prefix("h/") }

// The files of the history in "h", oldest first. This looks straight at a fake disk's contents, so
// it shares no code with the program, and no simulated fault can reach it.
pub fn history_in(disk_files: Map<Text, List<u8>>) -> List<HistoryFile> {
  paths = disk_files.keys().filter(path => path.starts_with("h/") and path.ends_with(".rows"))
  paths.sorted().map(path => HistoryFile { path, size: disk_files[path].size })
}

pub fn history_files() -> List<HistoryFile> { history_in(Fs.files) }

pub fn total_bytes(files: [HistoryFile]) -> Int { files.sum(file => file.size) }
