# Notes

## Open questions
SPEC.md is a brief, so the file formats in README.md are this program's own. These choices are the ones that the owner may want to change.

- **Can a sensor's clock restart during a session?** We assume not. A sensor has passed a time once it has written a sample at or after it. If its clock does go back, the watcher warns, and puts each sample where its time says, even in a trial that's already cut.
- **Who declares a sensor absent?** The game or the operator does, with a marker. No timeout does, since a timeout can't tell a slow sensor from a dead one.
- **What if a correction makes a finished trial wait again,** as when its stop moves past a lagging sensor? Its folder would be too short and still say "complete", so it moves to outdated/ until the trial can be cut.
- **Is a pause with no resume a mistake?** We take it that the player quit while paused, so it lasts until the stop. If the resume was only late, the trial is rebuilt.

## Rules that must always hold
1. A trial has exactly the available samples from its start up to its stop, and none from its pauses.
2. A trial isn't cut until every sensor has passed its end or been declared absent.
3. A lagging sensor never yields a shortened trial marked complete, and every gap is in the note.
4. Correcting a marker rebuilds only the trials that it affects.
5. A trial's folder is the old version or the new one, never a mix, even after a crash or a power cut.
6. Rotating a log never loses or doubles a sample, and deleting old logs never takes a sample out of a trial.
