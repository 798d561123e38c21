const after_name = "S 1 7 7 0 -1 4194304 98 5 3 6 40 2 8 9 20 0 4 0 5573 3133440 412\n"

fn from_text(metric: Metric, text: Str) -> Value? { metric.extract(:bytes(copy text.bytes)) }

test "stat is read whatever the process calls itself" {
  name = each("radio", "a b", ") Z 1 2 (", "two\nlines", "")
  stat = "7 ({name}) {after_name}"
  expect from_text(:cpu_ms, stat) == 420
  expect from_text(:minor_faults, stat) == 98
  expect from_text(:major_faults, stat) == 3
  expect from_text(:threads, stat) == 4
  expect identity(stat)
    == Identity { name, started_at_tick: 5573, has_exited: false, is_kernel_thread: false }
}

test "zombies and kernel threads are recognized" {
  without_main_thread = "7 (a) {after_name}".replace("4194304", "4227084")
  expect identity(without_main_thread)?.has_exited == false
  expect identity(without_main_thread.replace(" 20 0 4 ", " 20 0 1 "))?.has_exited == true
  expect identity("7 (a) {after_name}".replace("4194304", "69238848"))?.is_kernel_thread == true
}

test "a label has to start its line and match whole" {
  status = "Name:\tVmRSS: 1\nVmSize:\t 3060 kB\nVmRSS:\t 1760 kB\nVmSwap:\t 8 kB\n"
  expect from_text(:rss_kb, status) == 1760
  expect from_text(:virtual_kb, status) == 3060
  expect from_text(:swap_kb, status) == 8

  rollup = "SwapPss: 1 kB\nPss_Anon: 2 kB\nPss: 798 kB\nPrivate_Dirty: 112 kB\n"
  expect from_text(:pss_kb, rollup) == 798
  expect from_text(:private_dirty_kb, rollup) == 112
}

expect from_text(:read_bytes, "rchar: 7293\nwchar: 317\nread_bytes: 0\n") == 7293
expect from_text(:written_bytes, "rchar: 7293\nwchar: 317\n") == 317
expect Metric.open_files.extract(:entries(5)) == 5

test "a missing or damaged value isn't taken for zero" {
  expect from_text(each(Metric.all), each("", "Name:\tkthreadd\n", "7 (a) S 1")) is none
  expect from_text(:rss_kb, "VmRSS: " + each("", "-1", "x", "99999999999999999999")) is none
}

test "a damaged stat doesn't panic" (metric: Metric, position: u8, byte: u8) {
  var stat = copy "7 (radio) {after_name}".bytes
  stat[Int(position) % stat.size] = byte
  _ = identity(stat)
  _ = metric.extract(:bytes(stat))
}
