# trialcut
trialcut cuts the logs of motion sensors into the trials of a game. During a session, each sensor adds samples to its own log, and the game writes markers that say when each trial starts, pauses and stops. trialcut watches these files, and gives each trial a folder with its samples on the game's clock and a note of any gaps.

A trial is cut once every sensor has passed its end or been declared absent. It's rebuilt when a late marker, a correction or a late sample affects it.

## Try it
Build the program on Linux with `stet build`, which writes tmp/main. Then run these commands in bash. They make a session with one sensor and one trial, and cut it. Times are in microseconds, and the wrist's clock is 5 seconds ahead of the game's.

```sh
mkdir -p tmp/session
seq -f '%.0f,0.1,9.8' 5000000 100000 8000000 > tmp/session/wrist.log
cat > tmp/session/markers.txt <<END
c1 clock wrist 0 5000000
m1 start reach 1000000
m2 stop reach 1300000
END
tmp/main tmp/session tmp/out --sensor wrist --once
cat tmp/out/trials/reach/wrist.csv
```

They print the trial's state, and then each sample's game time, sensor time and values.

```text
reach: cut, complete
1000000,6000000,0.1,9.8
1100000,6100000,0.1,9.8
1200000,6200000,0.1,9.8
```

Without `--once`, trialcut keeps watching. Here the game corrects the stop to a time that the wrist hasn't reached, and then the wrist catches up.

```sh
tmp/main tmp/session tmp/out --sensor wrist &
sleep 1
echo 'm2 stop reach 4000000' >> tmp/session/markers.txt
sleep 1
seq -f '%.0f,0.1,9.8' 8100000 100000 9000000 >> tmp/session/wrist.log
sleep 1
kill $!
```

```text
reach: unchanged, complete
reach: moved to outdated/
reach: waiting for wrist to pass its end
reach: cut, complete
```

## What you can rely on
**It's proved** that a trial has exactly the samples that were found from its start up to its stop, apart from its pauses, and that its note lists every gap. It's also proved that a trial is marked complete only if every sensor was seen to pass its end.

**It's only tested** that the logs, markers and options are read correctly, that no sample is missed when a log rotates, that a correction rebuilds just the trials that it affects, and that a crash leaves each trial whole.

The [last section](#whats-proved-and-whats-tested) has the detail, and there are some [limits](#limits).

## Running it
    trialcut SESSION OUT --sensor NAME [--sensor NAME ...] [--max-gap 100ms] [--max-gap NAME=2s ...]
      [--join STEP [--columns NAME=x,y ...]] [--lead-in DURATION] [--once]

SESSION is the folder with the logs and the markers, and OUT is where the trials go. Give each session a new OUT, and each sensor a `--sensor`.

A gap is more than `--max-gap` of play with no sample and no pause, which is 100ms by default. `--max-gap heart=1500ms` gives one sensor its own limit, and the plain form covers the others. A sensor's own limit or columns can be given only once, and only if a `--sensor` names it.

trialcut runs until it gets a signal, and prints each change in a trial's state. With `--once` it cuts what's ready, and exits with 0, or with 3 if a trial is still waiting. It exits with 1 for a failure, a marker that can't be read or a markers.txt that's refused, and with 2 for a wrong command line.

## The session's folder
Times are whole microseconds, of up to 18 digits. A trial's or a sensor's name is up to 100 ASCII letters, digits, `-` or `_`. A line counts once its newline has been written. CR LF and a byte-order mark are fine.

**NAME.log** has a sensor's samples in time order, one `TIME,VALUES` to a line, on the sensor's own clock. The values are copied as they are, and a line that begins with `#` is a comment. Rotate a log between lines, by renaming it or by copying and emptying it.

**A log's name** is `NAME.` and then only the word `log`, digits and the characters `. - _ : + T Z`. If that part has no `log`, it needs a digit and can't have `.Z`. So wrist.1, wrist.log.1, wrist.1.log and wrist.log.2027-01-07T10:00:00+01:00 are read. Any other name with `log` or a digit after `NAME.`, such as wrist.1.gz, wrist.1.txt or wrist.LOG.1, is skipped with a warning. So is one such as wrist-2.log, which could be another sensor's.

**markers.txt** is only ever added to. Markers can come in any order, and each begins with an id, which is any word. **To correct a marker, write it again with the same id.** `#` begins a comment.

| Marker | Meaning |
|-|-|
| `ID start TRIAL TIME`, `ID stop TRIAL TIME` | The trial has the game times from its start up to, but not including, its stop. |
| `ID pause TRIAL TIME`, `ID resume TRIAL TIME` | It leaves out those from a pause up to its resume. |
| `ID clock SENSOR GAME_TIME SENSOR_TIME` | The two clocks had these readings at the same instant. Each sensor needs at least one, even if it's `0 0`. Drift is interpolated between them. |
| `ID absent SENSOR FROM [THROUGH]` | Trials that stop in this range of game times don't wait for the sensor. |
| `ID retract` | The marker with this id is taken back. |

## The output folder
| Path | Contents |
|-|-|
| trials/TRIAL/SENSOR.csv | `GAME_TIME,SENSOR_TIME,VALUES` for each sample, in order, with no header. |
| trials/TRIAL/note.json | The start, stop and pauses. For each sensor, whether it passed the end or was absent, its gaps in game time, its file's count and CRC-32, and its own `max_gap` if that differs from the plain one. `status` is `complete` if every sensor passed the end, has no gap and, unless it was all paused, has a sample. Otherwise it's `incomplete`. With `--lead-in`, `lead_in` is its length in microseconds, and `lead_in_files` has each of those files' count and CRC-32. |
| trials/TRIAL/SENSOR.lead-in.csv | With `--lead-in`, the samples just before the start, in the form and order of SENSOR.csv. |
| trials/TRIAL/TRIAL.joined.csv | With `--join`, all the sensors in one table. |
| trials/TRIAL/SENSOR.spare | Only there if a correction, or a shorter or dropped lead-in, left out samples that no log had any more. They aren't part of the trial, but a later correction can bring them back. It's in a log's format. |
| outdated/TRIAL/ | The last version of a trial that was retracted, or that a correction or a clash has made wait again. |
| damaged/TRIAL.N/ | A trial's folder that didn't match its checksums, and was set aside. |
| session.txt | The session's path, and then the whole lines of markers.txt that have been read. |
| last-seen.json | Where each sensor was last seen. It's saved whenever one has moved, so up to ten times a second. |

A rebuild swaps in a whole new folder, so keep your own files elsewhere. To read one version of a trial, open its folder once and read the files through that.

## The joined table
`--join 20us --columns w=x,y` gives each trial a table like this. The trial runs from 100 to 200, and is paused from 150 to 170. w has a gap from 124 to 150, and h has no sample after the pause.

    time,h.time,h.1,w.time,w.x,w.y
    100,149,60,104,1,2
    120,149,60,116,3,4
    140,149,60,,,
    180,,,195,7,

- **Rows.** There's one for the start and for every STEP after it, up to but not including the stop. Paused times are left out, and don't shift later rows. STEP is a positive whole number of microseconds.
- **Columns.** `time` is the row's game time. Then each sensor, in the note's order, has its chosen sample's game time, and enough columns for its widest sample in the trial. They're numbered from 1, and `--columns` names the first of them. Named columns appear even with no samples. Their names are like sensors' names, but begin with a letter, differ, and aren't `time`.
- **The chosen sample** is the nearest by game time in the same stretch of play. A tie goes to the first in the sensor's file, and nothing is interpolated. The sensor's cells are all empty if that stretch has no sample, or if the row is in one of its gaps, ends included, and no sample has exactly that time.
- **Values** are split at every comma and copied, and a short sample is padded with empty cells. A cell with a double quote or a CR goes in double quotes, with its own doubled. Lines end in LF.

Adding, changing or dropping these options rebuilds just the trials whose files would differ, even if their logs are gone. So a run without `--join` removes the tables. An edited or missing table isn't damage, and the next run makes it again. `--columns` needs `--join`.

## Lead-ins
To zero a sensor on the rest before a trial, add `--lead-in 2s`. Each sensor's SENSOR.lead-in.csv then has the samples whose game times run from 2 s before the start up to, but not including, the start. The length is a positive whole number of microseconds.

- They're aligned by the clock markers around them. If those disagree, the trial waits.
- Pauses and other trials take nothing out of a lead-in.
- With no such samples, or no clock, the file is empty. Silence in a lead-in isn't a gap, and a lead-in changes no SENSOR.csv, table or status.
- Its samples are looked after like the trial's own. They outlast their logs, an edited or missing file is damage, and a clash among them holds up the trial.

Adding, changing or dropping the option rebuilds the trials, so a run without it removes these files. A late sample or a marker that changes a lead-in rebuilds its trial.

## When a trial waits
### For a sensor to pass its end
A sensor is at the last sample of its newest log. While that's during a trial, it hasn't passed the trial's end, whatever later time it wrote before. **The newest log is NAME.log if that has a sample, and otherwise the rotated log that begins latest,** going by the earlier of its first and last times. Of two that begin together, it's the one with more lines. Their names don't count.

OUT remembers this, so rotating or deleting a log that has been read doesn't move its sensor. Nor does adding a rotated log of late samples, which end no later than the last time but one that the sensor was seen to write. While none of its logs has a sample, a sensor has passed just the stops up to where it was last seen, so a finished session's markers can still be corrected. An OUT from before last-seen.json only knows that it passed the stop in each trial's note.

### For a sensor's samples to agree
A sensor that reboots may log a trial's times twice. Its *sources* for a trial are each longest stretch of one log in which time doesn't go back, and, as one more, the trial's saved samples and spares that no log has. Only the samples that the trial would contain count. A lead-in has sources of its own, which are compared apart from the trial's.

Two sources *clash* if each has a sample that the other lacks, at a time strictly after both their first times and strictly before both their last. But a source in a log doesn't clash with the saved samples if the trial has already saved all of its samples. A rotation, a copy or a restored log is no clash, nor, with no log deleted, is one stray line.

A trial with a clash waits, even if the sensor is declared absent, and its folder moves to outdated/ unchanged. Unless it has another reason to wait, the line is `reach: waiting for the samples from wrist to agree`. Take the intruding log or its lines away, and the trial is cut again, unless the sensor was last seen during it. Then it waits for a later line in NAME.log. If the samples that you don't want are already in outdated/TRIAL, move that away too.

## When markers.txt is refused
If markers.txt no longer begins with exactly the whole lines that OUT remembers, or is now missing, trialcut exits with 1 and changes nothing in OUT, at the start or while watching. This keeps a new session out of an old one's trials. If the edit was meant, remove OUT/session.txt and run again, which accepts markers.txt as it stands. Do that too if a power cut has cost markers.txt its last lines. Added lines, a changed unfinished last line and a restart after a kill are never refused.

## Limits
### Markers
- **A game that restarts its ids retracts its earlier trials,** since a repeated id is a correction. Keep ids unique in a session. To get those trials back from outdated/, add their markers again with new ids.
- **A last marker with no newline, or a marker for a sensor that no `--sensor` names, gets no warning,** and has no effect. End every line, and check the sensors' names against your command.
- **Rewriting markers.txt in an editor can stop the watcher,** which may see the file missing or half written. Add lines with `>>`, or start the watcher again afterward.
- **A markers.txt that links to outside SESSION is refused.** Have the game write it in SESSION, or use a hard link.
- **A new session at an old path can go unnoticed.** That happens if its markers.txt begins with all of the old one's lines, or if OUT remembers none, as when session.txt was removed or has just the path. A trial with the same name then keeps its old samples among the new ones, unless they clash. Use a new OUT.

### Logs
- **The watcher can miss a same-size edit in the middle of a log,** until it's restarted. Restart it after you edit a log, and before you delete that log.
- **Compressed logs aren't read.** Keep a log as it is until its trials are cut, and no correction will make them longer.
- **A trial takes no samples from another's folder.** If the edge between two moves after their logs are gone, the longer one lacks samples. The [next section](#filling-a-gap-from-a-neighboring-trial) puts them back.
- **Identical lines are one sample,** so a sensor with a coarse clock loses its repeats. Lines with the same time and different values are all kept, in the order of their bytes, so begin the values with a counter of fixed width.
- **Silence on both sides of a pause isn't added up.** A complete trial can lack up to `--max-gap` of samples on each side of a pause, or all of a stretch that short. If that matters, lower the limit.

### Garbled times
The sensor's next good line shows where it really is. If the session is over, add a copy of its last good line to NAME.log.
- **A garbled last line can make a trial complete too early,** if it's short by up to `--max-gap`, since one sample at or after the stop is enough to pass it. It can also get a trial that the sensor hasn't begun cut as incomplete, which lasts until the sensor reaches that trial.
- **The wrong log can be taken for the newest,** if logs rotate before they're read and NAME.log has no sample. A trial can then wait needlessly, if a log of late samples begins after the newest does, or the newest's first time is garbled and too early. It can be complete too early if an older log has only garbled times, or if the last two times that were seen were both garbled.

### Clashes
- **A late packet of just two samples can be a clash,** if they're logged after the next two. Once the sensor has stopped writing that log, put it in order with `sort -t, -k1,1n -o LOG LOG`, and restart trialcut.
- **Some reboots cause no clash,** so a complete trial can have the wrong run's samples. After a reboot, start a new session. If it's too late for that, take the wrong run's lines out of the logs and remove the trial's folder, so long as the logs still have the right run. These are the cases:
  - The trial gets only the wrong run's samples, because the right run's log was deleted before the first cut, or that run hadn't reached its times yet.
  - The runs barely overlap in the trial, as when each has half of it, or one has samples at only two times.
  - A lead-in, or an absent sensor's trial, takes in a new run's first few samples before they clash, and keeps them.
  - One run has all of the other's lines where they overlap, or both were saved in the trial before their logs, or one's, were deleted.

### The output folder
- **note.json has no checksum of its own,** so an edit that leaves it well formed is believed. Edit a copy instead.

### Time and memory
An hour of three 1 kHz sensors is cut into 600 trials in about 3 s, with 13 MB of memory.
- **Copying and emptying the log of a sensor that doesn't append is slow.** Four hours at 1 kHz, rotated each minute, took 76 s in place of 9 s. Start the sensor with `>>` and not `>`, or rotate its log by renaming it.
- **A trial and its lead-in are held in memory** while they're cut, at about 120 bytes for a short sample. An hour's lead-in from those three sensors takes up to 1 GB and 8 s for each trial, so ask for no more than you need.
- **A table can have 50,000,000 cells** below its header, which takes about 4 s and is never in memory all at once. A trial whose table would have more fails, so give `--join` a longer step.

## Filling a gap from a neighboring trial
Here the edge between t and u moves after their log is gone, so t gets a gap. Run these in bash.

```sh
mkdir -p tmp/edge
seq -f '%.0f,a' 0 10000 9000000 > tmp/edge/w.log
printf '%s\n' 'c clock w 0 0' 'a start t 3000000' 'b stop t 6000000' \
  'd start u 6000000' 'e stop u 9000000' > tmp/edge/markers.txt
tmp/main tmp/edge tmp/edge-out --sensor w --lead-in 2s --once
rm tmp/edge/w.log
printf '%s\n' 'b stop t 6500000' 'd start u 6500000' >> tmp/edge/markers.txt
tmp/main tmp/edge tmp/edge-out --sensor w --lead-in 2s --once  # t: cut, incomplete
```

Once both have been cut with the new edge, this makes a log of the samples that the other trial has saved and the longer one lacks. It works with or without lead-ins. For your own session, change just the first line.

```sh
session=tmp/edge out=tmp/edge-out sensor=w longer=t other=u
saved() {
  local files=$out/trials/$1/$sensor
  cut -d, -f2- "$files.csv"
  [ ! -e "$files.lead-in.csv" ] || cut -d, -f2- "$files.lead-in.csv"
  [ ! -e "$files.spare" ] || tail -n +2 "$files.spare"
}
fill=$session/$sensor.log.$(date +%s%N)
saved "$other" | LC_ALL=C grep -avxFf <(saved "$longer") | sort -t, -k1,1n > "$fill"
```

Run trialcut with the same options, or let the watcher cut the trial. Then remove that log, before you make any other correction.

```sh
tmp/main tmp/edge tmp/edge-out --sensor w --lead-in 2s --once  # t: cut, complete
rm "$fill"
```

## What's proved and what's tested
The proofs say what's true of a trial that gets cut, given the options and the samples that were *found*. It's only tested that a good session does get its trials cut, and without a panic. So are reading the options and passing them on, finding the samples, the logs' names, the warnings, the exit codes, and keeping OUT to one watcher and one path. Samples that are read again are checked against a checksum at run time.

| Proved | Only tested |
|-|-|
| **A trial** runs from its start marker up to its stop marker, and leaves out just the paused times. | Reading and correcting markers, giving each trial its own, and refusing pauses that don't alternate with resumes. |
| **A sensor's file, and its lead-in's,** has a row for each sample found in its times, in order and once each, and nothing else. The note has their count. | The checksums, and that a lead-in changes nothing else. |
| **The gaps** in the note cover every silence in play that's over the sensor's limit, and each is such a silence. | The note's JSON. |
| **The table** is made from those samples and gaps, and chooses each sample by the rule above. Every row is in play, a whole number of steps from the start, and as wide as the header. | That no row is missing, repeated or out of order. The header, the limit on cells, and that a quoted cell reads back. |
| **Alignment** keeps samples in order, and its rounding moves none across a trial's edge. | Which clock markers are used, and the aligned times themselves. |
| **A trial is cut** only if every sensor has passed its stop or is declared absent. It's complete exactly when all have passed, have no gap, and have a sample if there was any play. It's never complete while a sensor is found to be during it. | Finding where a sensor is, and moving a trial that has to wait to outdated/. |
| **A sensor has passed** only if the end of a log, the trial's last note or, with no samples logged, where it was last seen says so. Those times are believed even if they're garbled. | Reading those times, and missing no sample in a rotation. |
| **A sensor is** at the end of NAME.log if that has a sample. Otherwise renaming, copying or deleting the logs that were last read doesn't move it. | Which rotated log is newest, giving the rule each sensor's logs, and last-seen.json. |
| **A saved sample** that a rebuild leaves out is picked as a spare, unless it's found in a log. | Telling which are left out, saving the spares and reading them back. |
| **A clash** among the sources that were found always stops a cut, and none is found that isn't there. An unbroken part of what a sensor wrote in time order clashes with nothing else that it wrote. | Dividing samples into sources, telling which are already saved, and that the watcher sees a clash come and go. |
| **The markers are refused** exactly when they don't begin with the remembered lines, and before any trial is cut or withdrawn. | Saving and reading session.txt, and that the rest of a refused run leaves OUT alone. |
| **A trial is saved** only by the library call that writes a whole folder. | That it gets all of its files and survives a power cut, and that just the affected trials are rebuilt. |

src/end_to_end/ has a file of tests for each subject, which run the program on a simulated machine, with kills, power cuts and disk errors. Some compare the watcher with the plain model in src/model.tests. The scripts in test/ run the built program beside real writers, on the largest inputs, and on the examples in this file.
