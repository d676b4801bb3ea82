# Reviews

## 2027-01-08, at e4e09f1
I read the code, and ran the built program. These went well:
- 2,232 random sessions with `--once`, and 27 under the watcher, against a model of my own. Each had 14 steps of corrected trials and clocks, late, overlapping and deleted logs, and changed or dropped lead-ins. The samples, lead-ins, gaps and status all matched, and no unchanged trial was written again. The tables' cells weren't compared with the model.
- Twenty spellings and sizes of `--lead-in`, the largest and smallest times, and two watchers on one OUT.
- OUT inside SESSION, names that aren't UTF-8, and a pipe and broken links among the logs.

I found four bugs. Run each input in bash, in an empty folder, with tmp/main on the PATH as `trialcut`.

### 1. After one garbled line, a rotation marks a lagging sensor's short trial complete
```sh
mkdir s
printf '%s\n' 'c clock w 0 0' 'a start t 1000000' 'b stop t 2000000' > s/markers.txt
seq -f %.0f,a 0 10000 1500000 > s/w.log
echo 15100001520000,a >> s/w.log  # A torn line and the next one.
trialcut s o --sensor w --once
seq -f %.0f,a 1530000 10000 1920000 >> s/w.log
trialcut s o --sensor w --once    # It rightly waits.
mv s/w.log s/w.log.1; touch s/w.log
trialcut s o --sensor w --once
```
**Right:** `t: waiting for w to pass its end`, and exit 3, as without the torn line. The sensor is still at 1920000, and SPEC.md says that a lagging sensor never yields a shortened trial marked complete. README.md excuses that only while the garbled time is the last that the sensor wrote, and here 40 good lines follow it.

**Seen:** `t: cut, complete`, and exit 0, with 91 samples. The watcher does the same, and rebuilds it with 98 if the sensor goes on.

A garbled time that ends an older rotated log does it on a first run too. With `510000520000,a` at the end of w.log.2, good samples up to 1920000 in w.log.1 and an empty w.log, t is complete. NOTES.md's line on when a sensor has passed allows both cases, but its rules 2 and 3 don't.

### 2. A few garbled times turn seconds of work into minutes
This is two hours of three 1 kHz sensors, in which one line in 2,000 has lost its first digit. None of those times is in any trial.
```sh
mkdir s
awk 'BEGIN { for (n = 0; n < 7200000; n++)
  printf "%s%010.0f,0.12,9.81,0.33\n", (n % 2000 == 1000 ? "80000" : "180000"), n * 1000
}' | tee s/a.log s/b.log > s/c.log
for x in a b c; do echo "$x clock $x 0 1800000000000000"; done > s/markers.txt
for n in $(seq 0 1199); do
  echo "s$n start t$n $((n * 6000000))"; echo "e$n stop t$n $((n * 6000000 + 5000000))"
done >> s/markers.txt
time trialcut s o --sensor a --sensor b --sensor c --once
```
**Right:** about the 5.5 s that the same session takes with no garbled lines.

**Seen:** 4 min 49 s, nearly all of it CPU time. One hour took 61 s in place of 3 s, so the time grows with about the square of the session's length. With one such line in 20,000, an hour took 10 s.

### 3. With `--lead-in`, README.md's way to fill a gap fails, and can withdraw a good trial
README.md says that if the edge between two trials moves after their logs are gone, copying the other's SENSOR.spare into the session fills the longer one's gap.
```sh
mkdir s
printf '%s\n' 'c clock w 0 0' 'a start t 3000000' 'b stop t 6000000' 'd start u 6000000' \
  'e stop u 12000000' 'f start v 12000000' 'g stop v 14000000' > s/markers.txt
seq -f %.0f,a 0 10000 15000000 > s/w.log
trialcut s o --sensor w --lead-in 2s --once
echo 15010000,a > s/w.log
printf '%s\n' 'b stop t 6500000' 'd start u 6500000' >> s/markers.txt
printf '%s\n' 'p pause u 10500000' 'q resume u 10700000' \
  'r pause u 11000000' 's resume u 11200000' >> s/markers.txt  # Only v's clash needs these.
trialcut s o --sensor w --lead-in 2s --once
cp o/trials/u/w.spare s/w.log.1
trialcut s o --sensor w --lead-in 2s --once
```
**Right:** `t: cut, complete`, u and v unchanged, and exit 0, as without `--lead-in`. There's one recording, written in time order, so by rule 9 nothing clashes.

**Seen:** `t: unchanged, incomplete`, with its gap from 5990000 to 6500000. Those samples are in u's w.lead-in.csv, which isn't in a log's format. And v, which no correction touched, moves to outdated/ with `waiting for the samples from w to agree`. The exit code is 3.

### 4. Some rotated names that README.md allows aren't read
README.md allows "a name with a number or a date after its first dot". This date is what `date -Iseconds` prints.
```sh
mkdir s
printf '%s\n' 'c clock w 0 0' 'a start t 1000000' 'b stop t 2000000' > s/markers.txt
seq -f %.0f,a 0 10000 1050000 > s/w.log.2027-01-07T10:00:00+01:00
seq -f %.0f,a 1060000 10000 2000000 > s/w.log
trialcut s o --sensor w --once
```
**Right:** 100 samples.

**Seen:** a warning that the file is skipped, and then `t: cut, complete` with 94, and exit 0. The names w.1, w.20270107 and w.log.07Jan2027 are skipped in the same way, and w.1.txt and w.LOG.1 with no warning.

### For the owner to decide
README.md or NOTES.md gives each of these as a limit or a rule. I tried them, and they could hurt a user.
- **A reboot can spoil a finished trial's lead-in.** Under the watcher, a 10 Hz sensor's lead-in took in two of the new run's samples before it clashed. Once the new run's lines were removed, as README.md advises, the trial was complete again and still had both. The sensor would be zeroed on a mix.
- **A lead-in can be empty with no warning.** Run once without `--lead-in`, delete the logs, and run with it again: its ten samples are gone, and the trial is complete.
- **Deleting a lead-in file by hand empties its trial,** if the logs are gone, even when the next run has no `--lead-in`. There's a warning, and the good SENSOR.csv is in damaged/.
- **A complete trial can have the wrong run's samples, or a mix.** I saw it with a rebooted sensor that hadn't reached the trial yet, with runs that had half of the trial each, and with new logs under the same markers and two samples from each run. Only the first got a warning.
- **A stray time that lands in an earlier trial becomes one of its samples.** The warning names the line and not the trial, which is complete.
- **A coarse clock loses repeats, and their order.** `100,b`, `100,a`, `100,a` is cut as a, b, with no warning.
- **A complete trial can lack twice `--max-gap` of samples** around a pause of 1 µs.
- **An edited note is believed.** With `lead_in_files` taken out of note.json and the logs gone, the next run emptied the lead-in, and kept no copy.

## 2027-01-08, at 6febce9
A second review of the same code, which looked where the first didn't. These went well:
- 5,000 joined tables against a model of my own, cell by cell, through a CSV reader. They had drift, ties, pauses, gaps, odd bytes, extreme times, corrections, changed options and deleted logs.
- About 5,000 runs with a kill, a SIGTERM, an I/O error or a full disk put in at each file call in turn, while a trial was rebuilt, withdrawn, brought back or set aside. No folder was a mix, and the next run always left the right files. I didn't try power cuts.
- The watcher beside three writers that each renamed 1,000 logs about once a second.
- An hour of samples as one trial, as 10,000 trials or in 7,200 logs, and with 3,600 pauses, 3.6 million gaps or 216,000 clock markers. Each took under 10 s.
- Odd white space in markers, names such as `log` and `aux`, `nohup`, a pipe as markers.txt, and links in OUT.

I found three more bugs. Run each input as above.

### 1. The watcher misses a line that's mended in the middle of a log
```sh
mkdir s
printf '%s\n' 'c clock w 0 0' 'a start t 30000000' 'b stop t 32000000' > s/markers.txt
seq -f %.0f,a 0 1000 60000000 | sed 's/^31000000/31x00000/' > s/w.log
trialcut s o --sensor w & sleep 1  # It warns that line 31001 isn't a sample.
vim -u NONE -es -c '%s/^31x/310/' -c wq s/w.log
echo 60001000,a >> s/w.log; sleep 5
wc -l o/trials/t/w.csv; kill $!
```
**Right:** t is cut again with 2,000 samples, as it is after a restart. By rule 1, a trial has exactly the available samples.

**Seen:** t stays complete with 1,999, and nothing more is printed, even once the log has grown and rotated. If the log is deleted before a restart, the sample is lost. It takes an edit that keeps the file and its size, away from both ends.

A clash isn't seen to end in that way either. With the first digit of each intruding line changed to `#`, the trial stayed in outdated/ until a restart, though README.md says that it's cut again once the lines are taken away.

### 2. With a sensor's logs all gone, taking back a correction withdraws a complete trial
```sh
mkdir s
printf '%s\n' 'c clock w 0 0' 'a start t 1000000' 'b stop t 2000000' \
  'd start u 2000000' 'e stop u 2900000' > s/markers.txt
seq -f %.0f,a 0 10000 3000000 > s/w.log
trialcut s o --sensor w --once
rm s/w.log
echo 'b stop t 1500000' >> s/markers.txt; trialcut s o --sensor w --once
echo 'b stop t 2000000' >> s/markers.txt; trialcut s o --sensor w --once
```
**Right:** `t: cut, complete` with 100 samples, and exit 0. These are the markers of its first cut, its folder has all 100, and README.md says that a later correction can bring spares back. Even u's note says that w got to 2900000.

**Seen:** `t: moved to outdated/`, `t: waiting for w to pass its end`, and exit 3. The watcher does the same. The session is over, so t waits for good unless someone makes up a log line. Declaring w absent brings back all 100, but marked incomplete.

A last clock marker does it too. With `c2 clock w 3000000 3000030` in place of the two corrections, both trials move to outdated/, though t's stop moved by just 20 µs. NOTES.md's line on when a sensor has passed allows both cases, but w never lagged.

### 3. Copying and emptying the log of a sensor that doesn't append turns seconds into minutes
This is eight hours of three 1 kHz sensors, each started as `sensor > NAME.log`, and rotated once a minute in the way that test/live.py rotates its ankle. It needs 6 GB of disk.
```sh
mkdir s
for x in a b c; do
  echo "$x clock $x 0 1800000000000000" >> s/markers.txt
  for n in $(seq 0 479); do
    seq -f 18%011.0f000,0.12,9.81,0.33 $((n * 60000)) $((n * 60000 + 59999))
    cp s/$x.log s/$x.log.$n; truncate -s 0 s/$x.log
  done > s/$x.log
done
for n in $(seq 0 4799); do
  echo "s$n start t$n $((n * 6000000))"; echo "e$n stop t$n $((n * 6000000 + 5000000))"
done >> s/markers.txt
time trialcut s o --sensor a --sensor b --sensor c --once
```
**Right:** about the 31 s that it takes with `done >> s/$x.log`. The logs fill the same 2.6 GB either way, and the trials' samples are the same.

**Seen:** 4 min 23 s, nearly all of it CPU time. Four hours took 76 s in place of 7 s, so the time grows with about the square of the session's length.

### For the owner to decide
I tried these too, and they could hurt a user. README.md or NOTES.md gives the rule behind each but the last.
- **Late samples from one recording can clash.** Two lines that come after the next two, as with a late packet, hold up their trial until the log is edited. So can two garbled times. And a log with just the samples missing from a trial's two gaps moves it to outdated/ instead of completing it.
- **A late resume can lose samples that were already saved.** Cut a trial, add a pause, delete the old log and then add the resume, with a run after the pause and one at the end. The trial has 20 of its 90 samples, and no spares.
- **A marker can be lost with no warning.** One with no newline is ignored by `--once`, which exits with 0. One that's appended to a torn line is skipped, and the warning ends once the torn line's id is written again. A pause lost like that left its samples in a complete trial.
- **A complete trial can lack up to `--max-gap` of samples with no warning.** A rotated log that was cut short mid-line left 93 of 100. An edge that moved by 90 ms after the logs were gone left 100 of 109, without the gap that README.md promises.
- **A trial that can't be rebuilt stays complete, with its old stop.** I saw it with a missing `--sensor` and with too many cells. There's an error, but nothing in OUT shows it.
- **A clock marker for a rebooted sensor withdraws finished trials,** if they came after its previous marker.
- **A game that restarts its ids retracts its earlier trials,** with exit 0.
- **Correcting a trial's name after its log is gone gives an empty trial.** Its samples are in outdated/ under the old name, with no SENSOR.spare to copy.
- **Adding a line to markers.txt in an editor can stop the watcher,** as if lines had been lost. It happened once in 195 saves with vim.
- **A trial's folder that another user owns can't be rebuilt,** even if anyone may write to it. And a markers.txt that's a link to outside SESSION is refused, with advice to edit package.stet.
