# trialcut
trialcut cuts the logs of motion sensors into the trials of a game. During a session, each sensor adds samples to its own log, and the game writes markers that say when each trial starts, pauses and stops. trialcut watches these files, and gives each trial a folder with its samples on the game's clock and a note of any gaps.

A trial is cut once every sensor has passed its end or been declared absent. It's rebuilt when a late marker, a correction or a late sample affects it.

## Try it
Build the program on Linux with `stet build`, which writes tmp/main. Then run these commands in bash. They make a session with one sensor and one trial, and cut it. Times are in microseconds, and the wrist's clock is 5 seconds ahead of the game's.

```sh
mkdir -p tmp/session
seq -f '%.0f,0.1,9.8' 5000000 100000 8000000 > tmp/session/wrist.log
cat > tmp/session/markers.txt <<END
c1 clock wrist 0 5000000
m1 start reach 1000000
m2 stop reach 1300000
END
tmp/main tmp/session tmp/out --sensor wrist --once
cat tmp/out/trials/reach/wrist.csv
```

They print the trial's state, and then each sample's game time, sensor time and values.

```text
reach: cut, complete
1000000,6000000,0.1,9.8
1100000,6100000,0.1,9.8
1200000,6200000,0.1,9.8
```

Without `--once`, trialcut keeps watching. Here the game corrects the stop to a time that the wrist hasn't reached, and then the wrist catches up.

```sh
tmp/main tmp/session tmp/out --sensor wrist &
sleep 1
echo 'm2 stop reach 4000000' >> tmp/session/markers.txt
sleep 1
seq -f '%.0f,0.1,9.8' 8100000 100000 9000000 >> tmp/session/wrist.log
sleep 1
kill $!
```

```text
reach: unchanged, complete
reach: moved to outdated/
reach: waiting for wrist to pass its end
reach: cut, complete
```

## What you can rely on
**It's proved** that a trial has exactly the samples that were found from its start up to its stop, apart from its pauses, and that its note lists every gap. It's also proved that a trial is marked complete only if every sensor was seen to pass its end.

**It's only tested** that the logs, markers and options are read correctly, that no sample is missed when a log rotates, that a correction rebuilds just the trials that it affects, and that a crash leaves each trial whole.

The [last section](#whats-proved-and-whats-tested) has the detail. Read the [limits](#limits) before you record a real session.

## Running it
    trialcut SESSION OUT --sensor NAME [--sensor NAME ...] [--max-gap 100ms] [--max-gap NAME=2s ...]
      [--join STEP [--columns NAME=x,y ...]] [--lead-in DURATION] [--once]

SESSION is the folder with the logs and the markers, and OUT is where the trials go. Give each session a new OUT, and each sensor a `--sensor`.

A gap is more than `--max-gap` of play with no sample and no pause, which is 100ms by default. `--max-gap heart=1500ms` gives one sensor its own limit, and the plain form covers the others. A sensor's own limit or columns can be given only once, and only if a `--sensor` names it.

trialcut runs until it gets a signal, and prints a line whenever a trial's state changes. With `--once` it cuts what's ready, and exits with 0, or with 3 if a trial is still waiting. It exits with 1 for a failure, a marker that can't be read or a markers.txt that's refused, and with 2 for a wrong command line.

## The session's folder
Times are whole microseconds, of up to 18 digits. A trial's or a sensor's name is up to 100 ASCII letters, digits, `-` or `_`. A line counts once its newline has been written. CR LF and a byte-order mark are fine.

**NAME.log** has a sensor's samples in time order, one `TIME,VALUES` to a line, on the sensor's own clock. The values are copied as they are, and a line that begins with `#` is a comment. Rotate a log between lines, by renaming it or by copying and emptying it. Compressed logs aren't read, so keep a log as it is until its trials are cut, and no correction will make them longer.

**A log's name** is `NAME.` and then only the word `log`, digits and the characters `. - _ : + T Z`. If that part has no `log`, it needs a digit and can't have `.Z`. So wrist.1, wrist.log.1, wrist.1.log and wrist.log.2027-01-07T10:00:00+01:00 are read. Any other name with `log` or a digit after `NAME.`, such as wrist.1.gz, wrist.1.txt or wrist.LOG.1, is skipped with a warning. So is one such as wrist-2.log, which could be another sensor's.

**markers.txt** is only ever added to. Markers can come in any order, and each begins with an id, which is any word. **To correct a marker, write it again with the same id.** `#` begins a comment.

| Marker | Meaning |
|-|-|
| `ID start TRIAL TIME`, `ID stop TRIAL TIME` | The trial has the game times from its start up to, but not including, its stop. |
| `ID pause TRIAL TIME`, `ID resume TRIAL TIME` | It leaves out those from a pause up to its resume. |
| `ID clock SENSOR GAME_TIME SENSOR_TIME` | The two clocks had these readings at the same instant. Each sensor needs at least one, even if it's `0 0`. Drift is interpolated between them. |
| `ID absent SENSOR FROM [THROUGH]` | Trials that stop in this range of game times don't wait for the sensor. |
| `ID retract` | The marker with this id is taken back. |

## The output folder
| Path | Contents |
|-|-|
| trials/TRIAL/SENSOR.csv | `GAME_TIME,SENSOR_TIME,VALUES` for each sample, in order, with no header. |
| trials/TRIAL/note.json | The start, stop and pauses. For each sensor, whether it passed the end or was absent, its gaps in game time, its file's count and CRC-32, and its own `max_gap` if that differs from the plain one. `status` is `complete` if every sensor passed the end, has no gap and, unless it was all paused, has a sample. Otherwise it's `incomplete`. With `--lead-in`, `lead_in` is its length in microseconds, and `lead_in_files` has each of those files' count and CRC-32. |
| trials/TRIAL/SENSOR.lead-in.csv | With `--lead-in`, the samples just before the start, in the form and order of SENSOR.csv. |
| trials/TRIAL/TRIAL.joined.csv | With `--join`, all the sensors in one table. |
| trials/TRIAL/SENSOR.spare | Only there if a correction, or a shorter or dropped lead-in, left out samples that no log had any more. They aren't part of the trial, but a later correction can bring them back. It's in a log's format. |
| outdated/TRIAL/ | The last version of a trial that was retracted, or that a correction or a clash has made wait again. |
| damaged/TRIAL.N/ | A trial's folder that didn't match its checksums, and was set aside. |
| session.txt | The session's path, and then the whole lines of markers.txt that have been read. |
| last-seen.json | Where each sensor was last seen. It's saved whenever one has moved, so up to ten times a second. |

A rebuild swaps in a whole new folder, so keep your own files elsewhere. To read one version of a trial, open its folder once and read the files through that.

An hour of three 1 kHz sensors is cut into 600 trials in about 3 s, with 13 MB of memory. A trial is held in memory while it's cut, at about 120 bytes for a short sample.

## The joined table
`--join 20us --columns w=x,y` gives each trial a table like this. The trial runs from 100 to 200, and is paused from 150 to 170. w has a gap from 124 to 150, and h has no sample after the pause.

    time,h.time,h.1,w.time,w.x,w.y
    100,149,60,104,1,2
    120,149,60,116,3,4
    140,149,60,,,
    180,,,195,7,

- **Rows.** There's one for the start and for every STEP after it, up to but not including the stop. Paused times are left out, and don't shift later rows. STEP is a positive whole number of microseconds.
- **Columns.** `time` is the row's game time. Then each sensor, in the note's order, has its chosen sample's game time, and enough columns for its widest sample in the trial. They're numbered from 1, and `--columns` names the first of them. Named columns appear even with no samples. Their names are like sensors' names, but begin with a letter, differ, and aren't `time`.
- **The chosen sample** is the nearest by game time in the same stretch of play. A tie goes to the first in the sensor's file, and nothing is interpolated. The sensor's cells are all empty if that stretch has no sample, or if the row is in one of its gaps, ends included, and no sample has exactly that time.
- **Values** are split at every comma and copied, and a short sample is padded with empty cells. A cell with a double quote or a CR goes in double quotes, with its own doubled. Lines end in LF.

Adding, changing or dropping these options rebuilds just the trials whose files would differ, even if their logs are gone. So a run without `--join` removes the tables. An edited or missing table isn't damage, and the next run makes it again. `--columns` needs `--join`.

A trial whose table would have over 50,000,000 cells below its header fails, like one that can't be saved. A table of that size takes about 4 s, and is never in memory all at once.

## Lead-ins
To zero a sensor on the rest before a trial, add `--lead-in 2s`. Each sensor's SENSOR.lead-in.csv then has the samples whose game times run from 2 s before the start up to, but not including, the start. The length is a positive whole number of microseconds.

- They're aligned by the clock markers around them. If those disagree, the trial waits.
- Pauses and other trials take nothing out of a lead-in.
- With no such samples, or no clock, the file is empty. Silence in a lead-in isn't a gap, and a lead-in changes no SENSOR.csv, table or status.
- Its samples are looked after like the trial's own. They outlast their logs, an edited or missing file is damage, and a clash among them holds up the trial.

Adding, changing or dropping the option rebuilds the trials, so a run without it removes these files. A late sample or a marker that changes a lead-in rebuilds its trial.

A lead-in is held in memory with its trial, so one of a whole hour, from three 1 kHz sensors, takes up to 1 GB and 8 s for each trial.

## Where a sensor is
A sensor is at the last sample of its newest log. While that's during a trial, it hasn't passed the trial's end, whatever later time it wrote before. **The newest log is NAME.log if that has a sample, and otherwise the rotated log that begins latest,** going by the earlier of its first and last times. Of two that begin together, it's the one with more lines. Their names don't count.

OUT remembers this, so rotating or deleting a log that has been read doesn't move its sensor. Nor does adding a rotated log of late samples, which end no later than the last time but one that the sensor was seen to write. While none of its logs has a sample, a sensor has passed just the stops up to where it was last seen, so a finished session's markers can still be corrected. An OUT from before last-seen.json only knows that it passed the stop in each trial's note.

If logs are rotated before trialcut has read them, and NAME.log has no sample, the rule can pick the wrong one:
- **A trial can wait though its sensor has passed,** if a log of late samples begins after the newest does, or the newest's first time is garbled and too early.
- **A trial can be complete too early,** if an older log has only garbled times, or if the last two times that were seen were both garbled, so that the good lines look late.

The sensor's next line puts either right. If the session is over, add a copy of its last line to NAME.log.

## When a sensor restarts its clock
A sensor that reboots may log a trial's times twice. Its *sources* for a trial are each longest stretch of one log in which time doesn't go back, and, as one more, the trial's saved samples and spares that no log has. Only the samples that the trial would contain count. A lead-in has sources of its own, which are compared apart from the trial's. Two sources *clash* if each has a sample that the other lacks, at a time strictly after both their first times and strictly before both their last. But a source in a log doesn't clash with the saved samples if the trial has already saved all of its samples. A rotation, a copy or a restored log is no clash, nor, with no log deleted, is one stray line.

A trial with a clash waits, even if the sensor is declared absent, and its folder moves to outdated/ unchanged. Unless it has another reason to wait, the line is `reach: waiting for the samples from wrist to agree`. Take the intruding log or its lines away, and the trial is cut again, unless the sensor was last seen during it. Then it waits for a later line in NAME.log. If the samples that you don't want are already in outdated/TRIAL, move that away too.

The rule misses these, and such a trial can be complete:
- **A trial that gets only the wrong run's samples,** as when the right run's log was deleted before the first cut, or the trial was cut before the right run reached its times.
- **Runs that don't overlap in the trial, or barely do,** as when one has its first half and the other its second, or one has samples at only two times. An absent sensor's trial is rebuilt as samples come, so it can take in a new run's first few before they clash, and it keeps them.
- **A new run's first samples in a lead-in.** They look like late samples, so a lead-in can take in the first few before they clash, and it keeps them, even if the sensor isn't absent.
- **Runs that can't be told apart,** because one has all of the other's lines where they overlap, or because both were already saved in the trial before their logs, or one's, were deleted.

## When a session's path is used again
Give each session a new OUT. If markers.txt no longer begins with exactly the whole lines that OUT remembers, or is now missing, trialcut exits with 1 and changes nothing in OUT, at the start or while watching. If the edit was meant, remove OUT/session.txt and run again, which accepts markers.txt as it stands. Do that too if a power cut has cost markers.txt its last lines. Added lines, a changed unfinished last line and a restart after a kill are never refused.

The rule misses a new session in these cases. A trial with the same name then keeps its old samples among the new ones, unless they clash.
- **Its markers.txt begins with all of the old one's lines,** as when a script writes the same markers every day, or only the logs were replaced.
- **OUT remembers no lines,** because session.txt was removed, or only a trialcut from before this rule has used it.

## Limits
- **Identical lines are one sample,** which is how a log and its copy are merged. So a sensor with a coarse clock loses its repeats. Lines with the same time and different values are all kept, in the order of their bytes.
- **Silence on both sides of a pause isn't added up.** Each stretch of play is measured alone, so a complete trial can lack up to `--max-gap` of samples on each side of a pause, or all of a stretch that short.
- **A garbled last line can make a trial complete too early,** since one sample at or after the stop is enough to pass it. While a time that jumps ahead is the last that the sensor wrote, a trial that's short by up to `--max-gap` can be complete. Such a time can also get a trial that the sensor hasn't begun cut as incomplete, until the sensor reaches it.
- **A trial takes no samples from another's folder.** If the edge between two moves after their logs are gone, the longer one gets a gap. The next section fills it.

## Filling a gap from a neighboring trial
Here the edge between t and u moves after their log is gone, so t gets a gap. Run these in bash.

```sh
mkdir -p tmp/edge
seq -f '%.0f,a' 0 10000 9000000 > tmp/edge/w.log
printf '%s\n' 'c clock w 0 0' 'a start t 3000000' 'b stop t 6000000' \
  'd start u 6000000' 'e stop u 9000000' > tmp/edge/markers.txt
tmp/main tmp/edge tmp/edge-out --sensor w --lead-in 2s --once
rm tmp/edge/w.log
printf '%s\n' 'b stop t 6500000' 'd start u 6500000' >> tmp/edge/markers.txt
tmp/main tmp/edge tmp/edge-out --sensor w --lead-in 2s --once  # t: cut, incomplete
```

Once both have been cut with the new edge, this makes a log of the samples that the other trial has saved and the longer one lacks. It works with or without lead-ins. For your own session, change just the first line.

```sh
session=tmp/edge out=tmp/edge-out sensor=w longer=t other=u
saved() {
  local files=$out/trials/$1/$sensor
  cut -d, -f2- "$files.csv"
  [ ! -e "$files.lead-in.csv" ] || cut -d, -f2- "$files.lead-in.csv"
  [ ! -e "$files.spare" ] || tail -n +2 "$files.spare"
}
fill=$session/$sensor.log.$(date +%s%N)
saved "$other" | LC_ALL=C grep -avxFf <(saved "$longer") | sort -t, -k1,1n > "$fill"
```

Run trialcut with the same options, or let the watcher cut the trial. Then remove that log, before you make any other correction.

```sh
tmp/main tmp/edge tmp/edge-out --sensor w --lead-in 2s --once  # t: cut, complete
rm "$fill"
```

## What's proved and what's tested
The proofs say what's true of a trial that gets cut. That a good session does get its trials cut, and without a panic, is only tested. So are two jobs that several rules rest on:
- **Finding the samples,** in the logs and in the trial's last cut. The rules below cover the samples that were *found*.
- **Reading the options,** such as the gap limits and the lead-in's length, and passing them on to the cut.

| Proved | Where the proof stops, and only tests go on |
|-|-|
| **A trial's times.** It runs from its one start marker up to its one stop marker, and leaves out just the times by which more pauses than resumes have come. Its pauses are in order and inside it. | Reading and correcting markers, giving each trial its own, and refusing pauses and resumes that don't alternate. |
| **Its samples.** A cut asks for each sensor's samples over exactly the trial's times. The sensor's CSV has a row for each one found that's in play, in order and once each, and nothing else. The note has their count. A sensor with no clock has an empty file. | Finding the samples. |
| **Its lead-in.** It runs from the given length before the start up to the start, and a cut asks for each sensor's samples over exactly those times. The sensor's lead-in file has a row for each one found in them, in order and once each, and nothing else. It's empty with no clock, and isn't made from sources that clash. The note has the length and the counts. Using the clock markers around the lead-in too moves neither the trial's edges nor its samples' game times. | That the trial's own files, table, gaps and status are the same as without a lead-in. That the trial waits if the clock markers around its lead-in disagree. |
| **Its gaps.** Every silence in play that's longer than the sensor's limit is inside a gap in the note, and every gap there is such a silence. They're in order, and don't overlap. The note gives a sensor's limit just if it differs from the plain one. | The checksums, and the note's JSON. |
| **The table's cells.** The table is made from the same samples and gaps as the trial's files. Each row is in play, and a whole number of steps from the start. A sensor's cells are all empty just when the rule above says so, and otherwise are the time and values of its nearest sample in that stretch, with a tie going to the first. No value is carried across a pause, or further than the sensor's gap limit. | That no row is missing, repeated or out of order, that the step is the one given, the columns' names, that there are no more columns than needed, and the limit on cells. |
| **The table's shape.** Every row has as many cells as the header. Whatever bytes they hold, it's written as one line with just that many cells. | That a quoted cell reads back as the same bytes, and passing the lines on to the file. |
| **Alignment** keeps samples in order, and its rounding moves none across a trial's edge. | Which clock markers are used, and the value of an aligned time. |
| **Waiting.** A trial is cut only if every sensor has passed its stop or has a marker that declares it absent then. It's marked complete exactly when every sensor has passed, has no gap, and has a sample if there was any play. It's never marked complete while a sensor is found to be during it. If a sensor writes in time order, nothing that it writes after it has passed belongs in the trial. | Finding where the sensor is, and whether that's during the trial. Moving a trial to outdated/ when it has to wait again. The proof only shows that the move is asked for. |
| **Passing the stop.** A sensor counts as having passed only if the last whole sample in one of its logs says so, or the trial's last note does, or, if its logs have no sample, where it was last seen does. No note says that it got further than those do. A log's time counts only once all the logs have been read again. These times are believed even if they're garbled, so it isn't proved that the sensor really has passed. | Reading the logs' bytes, telling a sample from other lines, reading the note back, keeping track of where it was last seen, and that the second reading is enough to miss no sample in a rotation. |
| **Where a sensor is.** The rule puts it at the end of NAME.log if that has a sample, and otherwise where it was or at the end of one of its logs. With no sample in NAME.log, renaming, copying or deleting the logs that were last read doesn't move it. | Which rotated log is newest, giving the rule each sensor's logs in every round, and saving last-seen.json and reading it back. |
| **Spares.** A saved sample that a rebuild leaves out of both the trial and its lead-in is picked as a spare, unless it's found in a log. | Reading the saved samples back, and telling which of them are left out. That every rebuild looks for spares, and saves them. |
| **Clashes.** No trial is cut if two of the sources found for a sensor clash, and comparing them never finds a clash that isn't there. An unbroken part of what a sensor wrote in time order clashes with no other samples that it wrote. | Dividing the logs and the saved samples into sources, and so that an orderly sensor's logs are such parts. Telling which sources are already saved, and so can't clash with the saved samples. That the folder moves unchanged, and that the watcher sees a clash come and go. |
| **Edited markers.** The markers are refused exactly when they don't begin with the remembered lines, and the check that refuses them writes nothing. Otherwise their whole lines become the remembered ones. A round cuts or withdraws no trial before that check has passed. | Reading markers.txt, saving session.txt before any trial and reading it back, and that the rest of a refused run leaves OUT alone. |
| **Saving.** Only a cut that was made as above is published, and it's written only by the library call that saves a whole folder. | That the folder gets all of the cut's files, that the swap survives a crash or a power cut, and that just the affected trials are rebuilt. That includes comparing a cut with its folder, and the watcher's skipping of trials that nothing has changed for. |

## What's only tested
That's the second column, and the logs' names, the warnings, the exit codes, the output folder's lock, and telling sessions apart by their paths.

src/main.tests compares the running watcher's files, lead-ins, notes and tables with a plain model's, and checks that an unchanged trial isn't written again. It does so under drift, with several pauses, absences that end, corrected markers, changed options, kills, sensors that reboot, and logs that are rotated, copied or deleted. It also rotates the logs, or replaces the session, before each file operation in turn, edits markers.txt at each byte, and injects garbled times, power cuts and disk errors. test/live.py runs the built program beside real writers, test/large.sh runs it on an hour of logs, test/strays.sh on a log with 100,000 stray lines, test/garbled.sh on two hours with garbled times, and test/table.sh on the largest table. test/fill.sh runs the commands above for filling a gap.

## What's checked at run time
Samples that are read again, from a log or an earlier cut, are checked against their checksum. note.json has no checksum of its own, so an edit that leaves it well formed is believed.
