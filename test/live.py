#!/usr/bin/env python3
# Runs the built watcher on a real disk, beside three sensors that rotate their logs in different
# ways. Meanwhile it's killed now and then, and a reader checks every folder that it can see.
import json, os, shutil, signal, subprocess, sys, threading, time, zlib

STEP, SAMPLES, TRIAL = 1000, 6100, 500_000
OFFSETS = {"wrist": 0, "ankle": 7_000_000, "hip": -3_000}
TRIALS = {f"t{n}": (n * TRIAL, n * TRIAL + 400_000) for n in range(12)}
COMMAND = [os.environ["PROGRAM"], "session", "out", "--max-gap", "1ms"]
COMMAND += [word for sensor in OFFSETS for word in ("--sensor", sensor)]


def rotate(sensor, log, count):
    path = f"session/{sensor}.log"
    if sensor == "ankle":  # As logrotate's copytruncate does, under a writer that doesn't append.
        shutil.copyfile(path, f"{path}.{count}")
        os.truncate(path, 0)
        return log
    for number in range(count - 1, 0, -1):
        os.rename(f"{path}.{number}", f"{path}.{number + 1}")
    os.rename(path, f"{path}.1")
    return open(path, "wb", buffering=0)


def write(sensor):
    log = open(f"session/{sensor}.log", "wb", buffering=0)
    for n in range(SAMPLES):
        line = f"{n * STEP + OFFSETS[sensor]},{sensor},{n}\n".encode()
        log.write(line[:3])
        if n % 10 == 0:
            time.sleep(0.008 if sensor == "hip" else 0.005)  # The hip falls behind.
        log.write(line[3:])
        if n % 250 == 249:
            log = rotate(sensor, log, n // 250 + 1)


def mark(line):
    with open("session/markers.txt", "a") as markers:
        markers.write(line + "\n")


def check(trial):
    """Returns the trial's note, or None if it has no folder or was replaced during the look."""
    try:
        folder = os.open(f"out/trials/{trial}", os.O_RDONLY)
    except FileNotFoundError:
        return None
    try:
        read = lambda name: open(os.open(name, os.O_RDONLY, dir_fd=folder), "rb").read()
        note = json.loads(read("note.json"))
        files = {sensor: read(f"{sensor}.csv") for sensor in OFFSETS}
    except FileNotFoundError:
        assert os.fstat(folder).st_ino != os.stat(f"out/trials/{trial}").st_ino, "a file is missing"
        return None
    finally:
        os.close(folder)
    assert note["status"] == "complete", note
    for noted in note["sensors"]:
        sensor = noted["sensor"]
        times = range(note["start"], note["stop"], STEP)
        rows = "".join(f"{t},{t + OFFSETS[sensor]},{sensor},{t // STEP}\n" for t in times)
        assert files[sensor] == rows.encode(), f"{trial} has the wrong samples for {sensor}"
        assert zlib.crc32(files[sensor]) == noted["crc32"]
    return note


def wait_for_all():
    deadline = time.monotonic() + 60
    while not all((check(trial) or {}).get("stop") == stop for trial, (_, stop) in TRIALS.items()):
        assert time.monotonic() < deadline, "some trial was never cut"
        time.sleep(0.05)


def correct(trial, stop):
    TRIALS[trial] = (TRIALS[trial][0], stop)
    mark(f"{trial}-stop stop {trial} {stop}")


def versions():
    return {trial: os.stat(f"out/trials/{trial}").st_ctime_ns for trial in TRIALS}


os.mkdir("session")
for sensor, offset in OFFSETS.items():
    mark(f"{sensor} clock {sensor} 0 {offset}")
for trial, (start, stop) in TRIALS.items():
    mark(f"{trial}-start start {trial} {start}\n{trial}-stop stop {trial} {stop}")

errors = open("errors", "w")
start_watcher = lambda: subprocess.Popen(COMMAND, stdout=subprocess.DEVNULL, stderr=errors)
watcher = start_watcher()
try:
    writers = [threading.Thread(target=write, args=[sensor], daemon=True) for sensor in OFFSETS]
    for writer in writers:
        writer.start()
    turn = 0
    while any(writer.is_alive() for writer in writers):
        turn += 1
        correct("t0", 100_000 + turn % 300 * STEP)
        for trial in TRIALS:
            check(trial)
        if turn % 40 == 0:
            watcher.kill()
            watcher.wait()
            watcher = start_watcher()
        time.sleep(0.01)
    wait_for_all()

    before = versions()
    correct("t5", TRIALS["t5"][1] + 50_000)
    wait_for_all()
    assert [trial for trial, version in versions().items() if version != before[trial]] == ["t5"]

    watcher.terminate()
    assert watcher.wait(30) == -signal.SIGTERM
    assert sorted(os.listdir("out/trials")) == sorted(TRIALS)
    assert os.path.getsize("errors") == 0
finally:
    watcher.kill()
    sys.stderr.write(open("errors").read())
