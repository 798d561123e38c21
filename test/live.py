#!/usr/bin/env python3
"""Runs the built program on real processes, and checks its processor time with the kernel."""
import _thread
import contextlib
import datetime
import json
import os
import pathlib
import queue
import shutil
import signal
import struct
import subprocess
import sys
import time
import zlib

NAME = f"fr) {os.getpid()}"

# Every service's script begins with this.
TAKE_NAME = """
import sys
with open("/proc/self/comm", "w") as comm:
    comm.write(sys.argv[1])
"""

# A service that takes 32 MB more memory for each line of input, and exits when its input ends.
GROWING = """
held = []
print(flush=True)
for _ in sys.stdin:
    held.append(b"x" * (32 << 20))
    print(flush=True)
"""


@contextlib.contextmanager
def running(*command):
    pipe = subprocess.PIPE
    with subprocess.Popen(command, stdin=pipe, stdout=pipe, stderr=pipe, text=True) as process:
        try:
            yield process
        finally:
            process.kill()


@contextlib.contextmanager
def service(script=GROWING):
    """Runs the script under NAME, and names it in service.pid once it has printed a line."""
    with running(sys.executable, "-c", TAKE_NAME + script, NAME) as process:
        process.stdout.readline()
        with open("service.pid", "w") as file:
            print(process.pid, file=file)
        yield process


def pause(process):
    process.send_signal(signal.SIGSTOP)
    os.waitpid(process.pid, os.WUNTRACED)


def grow(process):
    print(file=process.stdin, flush=True)
    process.stdout.readline()


def sampler(
    measurements, percent=5, interval=0.05, seconds=60, copies=1, launcher=(), history=None, **where
):
    services = [
        {"name": f"s{i}", "process": NAME, "measurements": measurements, **where}
        for i in range(copies)
    ]
    config = {"cpu_percent": percent, "interval_seconds": interval, "services": services}
    if history:
        config["history"] = {"folder": history[0], "max_kb": history[1]}
    with open("config.json", "w") as file:
        json.dump(config, file)
    return running(*launcher, os.environ["PROGRAM"], "config.json", "--for", f"{seconds}s")


def wait_for(process, condition):
    """Returns the values in the next row whose pid and values meet the condition."""
    for line in process.stdout:
        shown = json.loads(line)["services"][0]
        if condition(shown.get("pid"), shown["values"]):
            return shown["values"]
    raise AssertionError(f"no such row came: {process.stderr.read()}")


def time_of(row):
    return datetime.datetime.fromisoformat(row["time"]).timestamp()


def finish(process):
    """Returns the rows, the log, and the processor time in seconds that the kernel counted."""
    rows = [json.loads(line) for line in process.stdout.readlines()]
    _, status, usage = os.wait4(process.pid, 0)
    process.returncode = os.waitstatus_to_exitcode(status)
    log = process.stderr.read()
    assert process.returncode == 0, log
    return rows, log, usage.ru_utime + usage.ru_stime


RSS = {"metric": "rss_kb", "deadline_seconds": 0.05}
EVERYTHING = [
    {"metric": metric}
    for metric in """open_files threads cpu_ms minor_faults major_faults rss_kb virtual_kb swap_kb
    read_bytes written_bytes pss_kb private_dirty_kb""".split()
]


def test_every_metric_can_be_read():
    with service(), sampler(EVERYTHING) as frugal:
        values = wait_for(frugal, lambda _, values: all("value" in entry for entry in values))
        assert [entry["value"] for entry in values[:2]] == [3, 1], values


def test_growth_triggers_an_expensive_read():
    pss = {"metric": "pss_kb", "trigger": {"metric": "rss_kb", "change": 4096}}
    with service() as radio, sampler([RSS, pss]) as frugal:
        before = wait_for(frugal, lambda _, values: values[1].get("age_ms", 0) > 300)[1]
        assert not before["fresh"]
        grow(radio)
        wait_for(frugal, lambda _, values: values[1]["value"] > before["value"] + 16_000)


def test_a_zombie_is_not_running_and_a_restart_is_followed():
    for where in [{}, {"pid_file": "service.pid"}]:
        with sampler([{"metric": "threads"}, {"metric": "rss_kb"}], **where) as frugal:
            wait_for(frugal, lambda _, values: values[0].get("problem") == "not_running")
            with service() as first:
                wait_for(frugal, lambda pid, values: pid == first.pid and values[0]["fresh"])
                first.kill()  # It isn't reaped until this block ends.
                [entry, _] = wait_for(frugal, lambda pid, _: pid is None)
                assert (entry["value"], entry["fresh"], entry["problem"]) == (1, False, "not_running")
                with service() as second:
                    wait_for(frugal, lambda pid, values: pid == second.pid and values[0]["fresh"])
            wait_for(frugal, lambda pid, _: pid is None)
        os.remove("service.pid")


def test_a_reload_is_followed_while_the_old_process_lives():
    for wanted in [RSS, {"metric": "rss_kb"}]:
        with service() as old, sampler([wanted], seconds=10, pid_file="service.pid") as frugal:
            grow(old)
            wait_for(frugal, lambda _, values: values[0].get("value", 0) > 32_000)
            with service() as new:
                [entry] = wait_for(frugal, lambda pid, shown: pid == new.pid and shown[0]["fresh"])
                assert entry["value"] < 32_000, entry


def test_a_pid_file_that_goes_bad_leaves_the_service_its_process():
    with service() as radio, sampler([RSS], seconds=10, pid_file="service.pid") as frugal:
        wait_for(frugal, lambda pid, values: pid == radio.pid and values[0]["fresh"])
        for spoil in [
            lambda path: None,
            lambda path: path.touch(),
            os.mkfifo,
            lambda path: path.write_text(str(os.getpid())),
        ]:
            path = pathlib.Path("service.pid")
            path.unlink(missing_ok=True)
            spoil(path)
            for _ in range(5):
                [shown] = json.loads(frugal.stdout.readline())["services"]
                assert shown["pid"] == radio.pid and "problem" not in shown["values"][0], shown


def test_a_service_whose_main_thread_has_ended_is_still_measured():
    script = """
import ctypes, threading, time
while time.process_time() < 0.1:
    pass
threading.Thread(target=time.sleep, args=[60]).start()
print(flush=True)
sys.stdin.readline()
ctypes.CDLL(None).pthread_exit(None)
"""
    with service(script) as radio:
        with sampler(EVERYTHING, seconds=10) as frugal:
            wait_for(frugal, lambda pid, _: pid == radio.pid)
            print(file=radio.stdin, flush=True)
            while ") Z " not in pathlib.Path(f"/proc/{radio.pid}/stat").read_text():
                time.sleep(0.01)
            ended = time.time()
            next(line for line in frugal.stdout if time_of(json.loads(line)) > ended + 0.2)
            values = wait_for(
                frugal, lambda pid, values: pid == radio.pid and all(v["fresh"] for v in values)
            )
            open_files, _, cpu_ms, *_ = [entry["value"] for entry in values]
            assert open_files >= 3 and cpu_ms >= 80, values  # These are the whole process's.
            radio.kill()
            wait_for(frugal, lambda pid, _: pid is None)


def test_a_childs_bytes_count_once_it_has_been_waited_for_but_its_time_and_faults_dont():
    script = """
import mmap, os, time
print(flush=True)
sys.stdin.readline()
if os.fork() == 0:
    with open("/dev/null", "wb", buffering=0) as sink:
        for _ in range(1000):
            sink.write(bytes(1 << 20))
    while time.process_time() < 0.3:
        pass
    pages = mmap.mmap(-1, 20_000 * 4096)
    pages[::4096] = bytes(20_000)
    os._exit(0)
os.wait()
time.sleep(60)
"""
    metrics = ["written_bytes", "cpu_ms", "minor_faults"]
    wanted = [{"metric": metric, "deadline_seconds": 0.05} for metric in metrics]
    with service(script) as radio:
        with sampler(wanted, percent=20) as frugal:
            before = wait_for(frugal, lambda _, values: all(entry["fresh"] for entry in values))
            print(file=radio.stdin, flush=True)
            first = wait_for(frugal, lambda _, values: values[0]["value"] != before[0]["value"])
            after = wait_for(frugal, lambda _, values: all(entry["fresh"] for entry in values))
    written, cpu_ms, faults = [new["value"] - old["value"] for old, new in zip(before, after)]
    assert first[0]["value"] == after[0]["value"] and written == 1_048_576_000, (before, first)
    assert cpu_ms < 150 and faults < 10_000, (before, after)


def test_a_pid_file_that_is_a_pipe_or_huge_holds_nothing_up():
    os.mkfifo("pipe.pid")
    with open("huge.pid", "w") as file:
        file.truncate(200 << 20)
    for path in ["pipe.pid", "huge.pid"]:
        with sampler([RSS], seconds=0.5, pid_file=path) as frugal:
            assert frugal.wait(10) == 0
            rows = [json.loads(line) for line in frugal.stdout]
        os.remove(path)
        assert rows[-1]["cpu_used_us"] <= 50_000, rows[-1]  # the allowance and the overdraft
        assert all(row["services"][0]["values"][0]["problem"] == "unreadable" for row in rows)


def use_up_pids_before(pid, pid_max):
    """Starts and ends threads, which share their numbers with processes, until pid is near."""
    ids = queue.SimpleQueue()
    for _ in range(pid_max + 1000):
        _thread.start_new_thread(lambda: ids.put(_thread.get_native_id()), ())
        if 0 < pid - ids.get() <= 20:
            return


def is_reused_pid_refused(pid_max):
    """Returns None if some other program got the pid first."""
    with service() as radio, sampler([RSS], pid_file="service.pid") as frugal:
        wait_for(frugal, lambda pid, values: pid == radio.pid and values[0]["fresh"])
        pause(frugal)
        radio.kill()
        radio.wait()
        use_up_pids_before(radio.pid, pid_max)
        for _ in range(20):
            with running("sleep", "60") as stranger:
                if stranger.pid != radio.pid:
                    continue
                frugal.send_signal(signal.SIGCONT)
                resumed = time.time()
                rows = (json.loads(line) for line in frugal.stdout)
                rows = (row for row in rows if time_of(row) > resumed)

                # The first may be from a round that the stop interrupted.
                _, *later = [next(rows)["services"][0] for _ in range(5)]
                return all(
                    "pid" not in shown and shown["values"][0]["problem"] == "not_running"
                    for shown in later
                )


def test_a_stranger_that_gets_the_pid_is_not_read():
    with open("/proc/sys/kernel/pid_max") as file:
        pid_max = int(file.read())
    if pid_max > 65_536:
        print(f"  skipped, since going through {pid_max} pids takes too long")
        return
    tries = (is_reused_pid_refused(pid_max) for _ in range(5))
    assert next(result for result in tries if result is not None)


def test_a_restart_among_many_processes_is_read_in_time_or_reported():
    wanted = [{"metric": "rss_kb", "deadline_seconds": 0.5}]
    with contextlib.ExitStack() as others:
        for _ in range(200):
            others.enter_context(running("sleep", "60"))
        for percent in [5, 1]:  # The scans need about 1%.
            with sampler(wanted, percent=percent, interval=0.1) as frugal:
                wait_for(frugal, lambda _, values: values[0].get("problem") == "not_running")
                with service() as radio:
                    due = time.time() + 0.5
                    for line in frugal.stdout:
                        row = json.loads(line)
                        [shown] = row["services"]
                        if shown.get("pid") == radio.pid and shown["values"][0]["fresh"]:
                            break
                        assert ("checked_age_ms" in shown) == ("pid" not in shown), row
                        if time_of(row) > due:
                            assert row["schedule"] != "on_time", row
                    else:
                        raise AssertionError("it was never read")


def test_a_scan_of_several_intervals_begins_before_it_is_due():
    def watch(name, process, deadline, **where):
        wanted = [{"metric": "rss_kb", "deadline_seconds": deadline}]
        return {"name": name, "process": process, "measurements": wanted, **where}

    services = [watch("radio", NAME, 0.005, pid_file="service.pid"), watch("dns", "no such", 0.5)]
    config = {"cpu_percent": 15, "interval_seconds": 0.005, "services": services}
    pathlib.Path("config.json").write_text(json.dumps(config))
    with contextlib.ExitStack() as others, service():
        for _ in range(1000):
            idle = others.enter_context(subprocess.Popen(["sleep", "60"]))
            others.callback(idle.kill)
        with running(os.environ["PROGRAM"], "config.json", "--for", "5s") as frugal:
            rows, _, _ = finish(frugal)

    # A busy machine can hold up any one scan, so this goes by the middle one.
    ages = [row["services"][1].get("checked_age_ms", 0) for row in rows if row["elapsed_ms"] > 1000]
    oldest = sorted(age for age, following in zip(ages, ages[1:]) if following < age)
    assert len(oldest) >= 3 and oldest[len(oldest) // 2] <= 500, oldest


def test_a_pause_is_reported():
    with service(), sampler([RSS]) as frugal:
        wait_for(frugal, lambda _, values: values[0]["fresh"])
        pause(frugal)
        time.sleep(0.3)
        frugal.send_signal(signal.SIGCONT)
        assert any(json.loads(line)["schedule"] == "late" for line in frugal.stdout)


def test_the_allowance_holds_however_much_is_wanted():
    # 2% of 4s is 80ms, and the overdraft is 10ms. The 10ms beyond that is for the last read, the
    # last row and exiting. Reading all that's asked for would take several times as much.
    for deadline in [{}, {"deadline_seconds": 0.05}]:
        wanted = [{"metric": "pss_kb", **deadline}]
        with service() as radio:
            grow(radio)
            with sampler(wanted, percent=2, seconds=4, copies=50, pid_file="service.pid") as frugal:
                rows, log, used = finish(frugal)
        assert 0.06 <= used <= 0.1, used
        entries = [[shown["values"][0] for shown in row["services"]] for row in rows]
        for entry in (entry for row in entries for entry in row):
            assert entry["fresh"] == ("age_ms" in entry and entry["age_ms"] <= 50), entry
        if deadline:
            # A round that follows skipped ones may pay for every read, and may be the last.
            assert any(not entry["fresh"] for row in entries for entry in row)
            assert rows[-1]["schedule"] == "over_budget" and "don't fit the allowance" in log, log
        else:
            assert any(not entry["fresh"] for entry in entries[-1])


def test_a_launchers_processor_time_is_not_a_debt():
    launcher = """
import os, sys, time
while time.process_time() < 0.3:
    pass
os.execv(sys.argv[1], sys.argv[1:])
"""
    with sampler([RSS], launcher=[sys.executable, "-c", launcher]) as frugal:
        assert json.loads(frugal.stdout.readline())["cpu_used_us"] < 300_000


def test_a_history_that_cant_be_written_ends_the_program():
    with sampler([RSS], launcher=["sh", "-c", 'exec "$@" > /dev/full', "sh"]) as frugal:
        assert frugal.wait(30) == 3 and "can't be written" in frugal.stderr.read()


def test_five_hundred_services():
    with service(), sampler(EVERYTHING, percent=20, interval=0.5, seconds=4, copies=500) as frugal:
        rows, _, used = finish(frugal)
    assert used <= 0.8, used
    assert all("value" in entry for shown in rows[-1]["services"] for entry in shown["values"])


FOUR = [
    {"metric": "rss_kb", "deadline_seconds": 5},
    *({"metric": metric} for metric in ["cpu_ms", "open_files", "pss_kb"]),
]


def look_back(*arguments):
    """Returns the exit code, the rows and the log."""
    done = subprocess.run([os.environ["PROGRAM"], *arguments], capture_output=True, text=True)
    return done.returncode, [json.loads(line) for line in done.stdout.splitlines()], done.stderr


def files_in(folder):
    return sorted(pathlib.Path(folder).glob("frugal-*.rows"))


def size_of(folder):
    return sum(path.stat().st_size for path in files_in(folder))


def test_a_history_can_be_read_while_its_rows_are_dropped():
    # No read comes due, since the pauses below could make it late.
    wanted = [{"metric": "rss_kb", "deadline_seconds": 600}, *FOUR[1:]]
    settings = dict(percent=50, interval=0.005, copies=8, history=("busy", 64))
    with service(), sampler(wanted, **settings) as frugal:
        while not files_in("busy") or files_in("busy")[0].name == f"frugal-{0:014}.rows":
            assert frugal.poll() is None
            time.sleep(0.1)

        # This one's output isn't read until the whole history has been replaced.
        command = [os.environ["PROGRAM"], "show", "busy"]
        stalled = subprocess.Popen(command, stdout=subprocess.PIPE, stderr=subprocess.PIPE)
        stalled.stdout.readline()
        newest = files_in("busy")[-1]
        while newest.exists():
            assert frugal.poll() is None
            code, rows, log = look_back("show", "busy")
            assert code == 0 and all("were dropped" in line for line in log.splitlines()), log
            assert all(row["schedule"] == "on_time" for row in rows)

            # A file is read at most once in a round, so a gap would show in the counts.
            counts = [[file["reads"] for file in row["services"][0]["files"]] for row in rows]
            steps = {b - a for one, two in zip(counts, counts[1:]) for a, b in zip(one, two)}
            assert steps in ({1}, {0, 1}) or log, steps

            pause(frugal)
            assert 32_768 <= size_of("busy") <= 65_536
            frugal.send_signal(signal.SIGCONT)
        assert b"were dropped" in stalled.communicate()[1] and stalled.returncode == 0

        pause(frugal)
        before = {path: path.read_bytes() for path in files_in("busy")}
        with sampler(wanted, **settings) as second:
            assert second.wait(10) == 3
        assert before == {path: path.read_bytes() for path in files_in("busy")}
        code, rows, log = look_back("show", "busy")
        assert size_of("busy") * 10 <= len(json.dumps(rows, separators=",:"))

    # The first sampler has been killed, which frees the folder.
    with sampler(wanted, seconds=0.001, **settings) as third:
        assert finish(third)[:2] == ([], "")
    code, later, log = look_back("show", "busy")
    assert (code, log) == (0, "") and later[-2] == rows[-1]


def wait_for_row_after(frugal, folder, moment):
    while True:
        assert frugal.poll() is None, frugal.stderr.read()
        code, rows, _ = look_back("at", folder, "2999-01-01T00:00:00Z")
        if rows and time_of(rows[0]) > moment:
            return code
        time.sleep(0.02)


def replace_with_copy(path):
    shutil.copy(path, "copy")
    os.rename("copy", path)


def test_rows_are_kept_after_the_history_is_upset():
    for number, (upset, warnings, code) in enumerate([
        (lambda folder, newest: newest.unlink(), 1, 0),
        (lambda folder, newest: shutil.rmtree(folder.parent), 1, 0),
        (lambda folder, newest: folder.rename(folder.parent / "old"), 1, 0),
        (lambda folder, newest: replace_with_copy(newest), 1, 0),
        (lambda folder, newest: os.truncate(newest, newest.stat().st_size - 3), 1, 3),
        (lambda folder, newest: os.utime(newest, (1, 1)), 0, 0),
        (lambda folder, newest: (folder / "notes").touch(), 0, 0),
    ]):
        folder = pathlib.Path(f"upset{number}/h")
        with sampler(FOUR[1:], history=(str(folder), 8192)) as frugal:
            wait_for_row_after(frugal, folder, time.time())
            pause(frugal)
            upset(folder, files_in(folder)[-1])
            frugal.send_signal(signal.SIGCONT)
            assert wait_for_row_after(frugal, folder, time.time()) == code, number
            frugal.kill()
            assert frugal.stderr.read().count("carries on") == warnings, number


def test_one_of_two_samplers_carries_on_after_the_folder_is_moved():
    for interval in [0.005, 1]:
        folder = f"shared{interval}"
        settings = dict(percent=50, interval=interval, copies=8, history=(folder, 64))
        with service(), sampler(FOUR[1:], **settings) as first:
            wait_for_row_after(first, folder, 0)
            os.rename(folder, f"{folder}.old")
            with sampler(FOUR[1:], **settings) as second:
                give_up = time.time() + 30
                while first.poll() is None and second.poll() is None:
                    assert time.time() < give_up
                    time.sleep(0.02)
                loser, winner = (first, second) if second.poll() is None else (second, first)
                assert loser.returncode == 3 and "in use" in loser.stderr.read()
                assert wait_for_row_after(winner, folder, time.time() + 1) == 0
        assert size_of(folder) <= 65_536


def wait_for_kept_value(frugal, folder, pid, at_least):
    while True:
        assert frugal.poll() is None
        _, rows, _ = look_back("at", folder, "2999-01-01T00:00:00Z")
        for shown in (row["services"][0] for row in rows):
            if shown.get("pid") == pid and shown["values"][0].get("value", -1) >= at_least:
                return shown["values"][0]["value"]
        time.sleep(0.02)


def test_rates_add_up_to_what_each_real_process_did():
    wanted = [{"metric": "written_bytes"}]
    with sampler(wanted, 20, history=("rated", 8192), pid_file="service.pid") as frugal:
        for _ in range(2):
            with service() as radio:
                count = wait_for_kept_value(frugal, "rated", radio.pid, 0)
                for _ in range(3):
                    grow(radio)  # It answers with one byte.
                    count = wait_for_kept_value(frugal, "rated", radio.pid, count + 1)

    code, rows, log = look_back("show", "rated", "--rates")
    assert (code, log) == (0, "")
    processes = {}
    for shown in (row["services"][0] for row in rows):
        [entry], [file] = shown["values"], shown["files"]
        if "problem" not in entry:
            processes.setdefault(shown["pid"], {}).setdefault(file["reads"], entry)
    assert len(processes) == 2
    for first, *later in (readings.values() for readings in processes.values()):
        assert "per_second" not in first and "over_ms" not in first, first
        rise = sum(entry["per_second"] * entry["over_ms"] / 1000 for entry in later)
        assert round(rise) == later[-1]["value"] - first["value"] >= 3, later


def fill(folder, source, total, file_size):
    """Makes a long history, by framing the rows of the source file again and again."""
    data, rows = source.read_bytes(), []
    while data:
        [size] = struct.unpack_from("<I", data)
        rows.append(data[8 : 8 + size])
        data = data[12 + size :]
    copies = file_size // source.stat().st_size
    size = copies * source.stat().st_size
    os.mkdir(folder)
    for start in range(0, total, size):
        crc = zlib.crc32(struct.pack("<Q", start))
        with open(f"{folder}/frugal-{start:014}.rows", "wb") as file:
            for row in rows * copies:
                head = struct.pack("<I", len(row))
                head_crc = zlib.crc32(head, crc)
                crc = zlib.crc32(row, head_crc)
                file.write(head + struct.pack("<I", head_crc) + row + struct.pack("<I", crc))
                if start + file.tell() >= total:
                    return


def peak_kb_of_show(folder, *options):
    peak = 0
    with running(os.environ["PROGRAM"], "show", folder, "--service", "s0", *options) as show:
        while show.stdout.buffer.read(1 << 15):
            for line in pathlib.Path(f"/proc/{show.pid}/status").read_text().splitlines():
                if line.startswith("VmHWM:"):
                    peak = int(line.split()[1])
        assert show.wait() == 0
    return peak


def test_a_long_history_costs_no_more_to_carry_on_or_to_show():
    with service():
        eight = dict(copies=8, pid_file="service.pid")
        with sampler(FOUR, 50, 0.005, seconds=0.5, history=("seed", 32768), **eight) as frugal:
            finish(frugal)
        [seed] = files_in("seed")
        fill("hour", seed, 512 << 10, 128 << 10)
        fill("full", seed, 32 << 20, 512 << 10)
        assert peak_kb_of_show("full") <= peak_kb_of_show("hour") + 300
        assert peak_kb_of_show("full", "--rates") <= peak_kb_of_show("hour", "--rates") + 300

        oldest, started = files_in("full")[0], time.time()
        with sampler(FOUR, 0.5, 1, seconds=2.5, history=("full", 32768), **eight) as frugal:
            printed, log, used = finish(frugal)
        assert not printed and not log and used <= 0.06, used  # the allowance and the overdraft
        assert not oldest.exists() and 16 << 20 <= size_of("full") <= 32 << 20

        since = datetime.datetime.fromtimestamp(started, datetime.UTC).strftime("%FT%T.%fZ")
        code, rows, log = look_back("show", "full", "--from", since)
        assert code == 0 and time_of(rows[0]) < started + 1
        assert [row["schedule"] for row in rows] == ["on_time"] * 3
        code, [known], log = look_back("at", "full", rows[1]["time"])
        assert code == 0 and known["row_age_ms"] == 0 and known["services"] == rows[1]["services"]

        # Dropping all of that costs more than this overdraft of 5ms, so it has to be spread out.
        with sampler(FOUR, 0.5, 0.1, seconds=0.001, history=("full", 64), **eight) as frugal:
            finish(frugal)
        code, rows, log = look_back("show", "full")
        assert size_of("full") <= 65_536 and rows[-1]["balance_us"] >= -10_000, rows[-1]


for name, test in list(globals().items()):
    if name.startswith("test_"):
        print(name, flush=True)
        test()
