# trialcut
Watches a folder of growing, rotating sensor logs, and cuts them into game trials by the game's markers. A trial is cut once every sensor has passed its end or been declared absent. It's rebuilt when a late marker, a correction or a late sample affects it.

    trialcut SESSION OUT --sensor NAME [--sensor NAME ...] [--max-gap 100ms] [--once]

It runs until it gets a signal, and prints a line whenever a trial's state changes. With `--once` it cuts what's ready, and exits with 0, or with 3 if a trial is still waiting. 1 means a failure or a marker that can't be read, and 2 a wrong command line.

## Try it
Build it with `stet build`, which writes tmp/main. Then, in bash:

```sh
mkdir -p tmp/session
seq -f '%.0f,0.1,9.8' 0 10000 3000000 > tmp/session/wrist.log
seq -f '%.0f,0.4,9.7' 5000000 10000 6500000 > tmp/session/ankle.log
cat > tmp/session/markers.txt <<END
c1 clock wrist 0 0
c2 clock ankle 0 5000000
m1 start reach 1000000
m2 stop reach 2000000
END
tmp/main tmp/session tmp/out --sensor wrist --sensor ankle &
sleep 1  # reach: waiting for ankle to pass its end
seq -f '%.0f,0.4,9.7' 6800000 10000 8000000 >> tmp/session/ankle.log
sleep 1  # reach: cut, incomplete
cat tmp/out/trials/reach/note.json  # The ankle has a gap from 1500000 to 1800000.
echo 'm2 stop reach 1500000' >> tmp/session/markers.txt
sleep 1  # reach: cut, complete
kill $!
```

## The session's folder
Times are whole microseconds, of up to 18 digits. A trial's or a sensor's name is up to 100 ASCII letters, digits, `-` or `_`. A line counts once its newline has been written.

**NAME.log** has a sensor's samples in time order, one `TIME,VALUES` to a line, on the sensor's own clock. The values are copied as they are, and a line that begins with `#` is a comment. Rotate a log between lines, by renaming it or by copying and emptying it, to a name with a number or a date, such as wrist.log.1, wrist.1.log or wrist.log-20270107. Compressed logs aren't read, so keep a log as it is until its trials are cut.

**markers.txt** is only ever added to. Markers can come in any order, and each begins with an id, which is any word. **To correct a marker, write it again with the same id.** `#` begins a comment.

| Marker | Meaning |
|-|-|
| `ID start TRIAL TIME`, `ID stop TRIAL TIME` | The trial has the game times from its start up to, but not including, its stop. |
| `ID pause TRIAL TIME`, `ID resume TRIAL TIME` | It leaves out those from a pause up to its resume. |
| `ID clock SENSOR GAME_TIME SENSOR_TIME` | The two clocks had these readings at the same instant. Each sensor needs at least one, even if it's `0 0`. Drift is interpolated between them. |
| `ID absent SENSOR FROM [THROUGH]` | Trials that stop in this range of game times don't wait for the sensor. |
| `ID retract` | The marker with this id is taken back. |

## The output folder
| Path | Contents |
|-|-|
| trials/TRIAL/SENSOR.csv | `GAME_TIME,SENSOR_TIME,VALUES` for each sample, in order, with no header. |
| trials/TRIAL/note.json | The start, stop and pauses. For each sensor, whether it passed the end or was absent, its gaps in game time, and its file's count and CRC-32. `status` is `complete` if every sensor passed the end with no gap, and otherwise `incomplete`. |
| outdated/TRIAL/ | The last version of a trial that was retracted, or that a correction has made wait again. |
| damaged/TRIAL.N/ | A trial's folder that didn't match its checksums, and was set aside. |

A gap is more than `--max-gap` of play with no sample. A rebuild swaps in a whole new folder, so keep your own files elsewhere. To read one version of a trial, open its folder once and read the files through that.

An hour of three 1 kHz sensors is cut into 600 trials in about 3 s, with 13 MB of memory. A trial is held in memory while it's cut, at about 120 bytes for a short sample.

## What's proved
- Of the samples that were found for a trial, it keeps exactly those whose aligned time is from its start up to its stop and outside its pauses, in order and once each.
- A trial is cut only if every sensor has passed its stop or has a marker that declares it absent then.
- It's marked complete exactly when every sensor has passed its stop and the note lists no gap. Nothing that such a sensor goes on to write, in time order, can be aligned to before the stop.
- The search for gaps reports every silence that's longer than the limit, in each stretch of play that it's given.

## What's only tested
That's everything that feeds those decisions or uses them: reading and correcting markers, pairing pauses, the value of an aligned time, finding the samples and how far each sensor has got, and writing the files. So is the rule that only affected trials are rebuilt, and each whole.

src/main.tests compares the running watcher with a plain model, rotates the logs before each file operation in turn, and injects kills, power cuts and disk errors. test/live.py runs the built program beside real writers, and test/large.sh runs it on an hour of logs. At run time, whatever is read again from a log or an earlier cut is checked against its checksum.
