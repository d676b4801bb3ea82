# Notes

## Rules that must always hold
1. A trial has exactly the available samples from its start up to its stop, and none from its pauses. A lead-in has exactly those in its own times, and counts as part of its trial in rules 4 to 8.
2. A trial isn't cut until every sensor has passed its end or been declared absent.
3. A lagging sensor never yields a shortened trial marked complete, and every gap is in the note. Once good lines have been read after a garbled time, rotating or deleting their log doesn't let that time complete a trial.
4. Correcting a marker rebuilds only the trials that it affects, and no trial is rebuilt merely because a sensor that had passed its end got further.
5. A trial's folder is the old version or the new one, never a mix, even after a crash or a power cut.
6. Rotating a log never loses or doubles a sample, deleting old logs never takes one out of a trial, and neither a rebuild nor a clash destroys the only copy of one.
7. No trial is ever cut from two sources that clash.
8. A sensor that writes in time order never has a clash, however its logs are rotated, copied or deleted. A log that holds only samples which a trial has already saved never clashes with those saved samples.
9. A run that's refused for its markers changes nothing in OUT.
10. A sensor's cells in a row of the joined table are empty, or are its nearest sample in that stretch of play. No value is carried into a gap or across a pause.
11. Every row of the table has as many cells as its header, whatever a sensor writes.
12. `--join` and `--columns` change no file but the table, and `--lead-in` changes no SENSOR.csv, table, gap or status.

## Other rules
### Logs
- A line that isn't a sample is skipped with a warning, and so is a log that's a link. No skipped line or log changes the exit code. An unfinished last line is never a sample, even in a rotated log.
- A time that goes back gets a warning if it's within a log, if NAME.log is behind another log or behind what it had before it was emptied, or if two rotated logs overlap. Two logs that begin with the same sample are taken for copies.

### Markers
- A line that isn't a marker is skipped with a warning, and corrects nothing. It stops counting as an error once a good line has its id.
- A trial waits if it has two starts or two stops, if its stop isn't after its start, or if its pauses and resumes don't alternate.
- Pauses outside a trial are clipped, one with no resume lasts until the stop, and one that's resumed at the same instant doesn't end a stretch of play.
- Aligned times are rounded down. Before a sensor's first clock marker and after its last, that marker's offset is used. So a new clock marker can rebuild the trials since the one before it.
- Clock markers whose two times don't both rise hold up only the trials that they surround, or whose lead-ins they do.
- Only a marker declares a sensor absent, and no timeout does. An absent sensor's samples are still included, if it has a clock marker, and the trial is rebuilt as it catches up.
- A missing markers.txt is only refused once a whole line of it has been read, so the watcher can start before the game.

### Passing a trial's end
- A sensor that isn't during a trial has passed its stop if one of its logs ends at or after it, or if the trial's last note says so. Where it was last seen counts only while no log has a sample, so with only an older log left, a later stop waits.
- Deleting a rebooted sensor's log doesn't free a trial that it was last seen during.
- While OUT has only ever seen a sensor in rotated logs, and never seen its time go back, those logs may be late samples. So they don't overrule a note that says it has passed.
- A damaged last-seen.json gets a warning, and counts as a missing one. Removing session.txt doesn't forget where the sensors were.

### Clashes
- A line that a trial leaves out doesn't end a source.
- If several of a trial's sensors have a clash, its line names the first by name.

### Rebuilding
- A rebuild takes samples from the logs and from the trial's own last cut, with its lead-in and spares. So a corrected start moves samples between a trial and its lead-in even if their logs are gone.
- A sample that's left out while a log has it isn't kept as a spare, so it can only come back while that log exists.
- If one of a trial's files is damaged, even a lead-in, its whole folder is set aside, and it's cut again from the logs alone.
- A trial that has samples from a sensor, even just in its lead-in or its spares, isn't rebuilt without that sensor's `--sensor`, or without a clock marker for it.
- A folder in trials/ that no line of markers.txt names is left alone. One that's removed is cut again, so to get rid of samples that were wrong, mend the logs and remove the folder.

### Options
- Adding a `--sensor`, or adding, changing or dropping `--max-gap`, applies to the trials that are already cut, too. It rebuilds just those whose files would differ.
- When a plain `--max-gap`, `--join` or `--lead-in` is given twice, the last counts. Every `--max-gap` and `--lead-in` has to be valid, even so.
- A sensor's own gap limit has the same range as the plain one. Giving it twice is refused even if both are the same.

### The joined table
- Column names are compared exactly, so `x` and `X` differ, and `Time` is allowed.
- A sensor with no samples and no named columns has just its `time` column. A trial with no rows has just the header.
- A table that's edited or removed under a running watcher is made again when something changes for its trial. A link or a folder in its place counts as an edit.
- A trial whose table would have too many cells waits instead of failing, if it also has a reason to wait.

### Failures
- An output folder belongs to one session's path, and to one watcher at a time.
- While session.txt or last-seen.json can't be brought up to date, no trial is saved, but one that has to wait still moves to outdated/.
- The watcher reports a failure once, and keeps trying. A trial that can't be saved, or whose table has too many cells, keeps its old folder and doesn't hold up the others. A log that can't be read holds up all of them.
- The watcher exits with 1 if the session's folder is removed or moved, or if SESSION comes to name another folder, as when it's a link that's changed. It also does if OUT is removed, but it makes trials/, outdated/, session.txt and last-seen.json again, with what it has read.
