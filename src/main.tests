// These tests run the real main on a simulated machine. Those of each rule are in end_to_end/.
import file_details
import io
import json
import server/scenarios {
  CommandResult, read_file, remove_file, run_command, set_disk_fault, wait, write_file,
}
import ./cuts
import ./end_to_end/helpers {
  append, cut, expect_after, expect_once, just_w, limbs, note_of, one_trial, printed,
  start_watching, t_is_cut, t_lags, two_trials, w_and_h, watch_two_trials, with_two_trials,
}

// Runs the scene on an empty machine that has the program.
pub fn on_machine(scene: fn()) { scenarios.run(main, autostart: false, scene) }

test "each trial gets a folder of aligned samples and a note" with scenarios {
  with_two_trials(() => {
    expect_once(0, "walk: cut, complete\nrun: cut, complete\n")
    expect read_file("out/trials/walk/ankle.csv") == "10,10,v\n30,30,v\n"
    expect read_file("out/trials/walk/wrist.csv") == "10,1010,v\n30,1030,v\n"
    expect read_file("out/trials/run/wrist.csv") == "50,1050,v\n60,1060,v\n"
    expect note_of("walk") is some(note) and note.contains(`"status": "complete"`)
  })
}

test "a damaged marker or a trial that can't be saved doesn't stop the others" with scenarios {
  with_two_trials(() => {
    append("markers.txt", "m7 pasue run 55\n")
    skipped = "trialcut: markers.txt, line 9: this isn't a marker, so it's skipped\n"
    expect_once(1, "walk: cut, complete\nrun: cut, complete\n", skipped)
    append("markers.txt", "m7 pause run 55\n")
    io.remove_tree("out/trials/walk") catch _ { panic("it's there") }
    write_file("out/trials/walk", "in the way")
    result = cut(limbs)
    expect result.exit_code == 1 and result.stdout == "run: cut, complete\n"
    expect result.stderr.starts_with("trialcut: walk: can't be cut: ")
  })
}

test "a sensor that's named later is added to the trials" with scenarios {
  with_two_trials(() => {
    expect cut("--sensor wrist", "--max-gap 10us").exit_code == 0
    expect_once(0, "walk: cut, complete\nrun: cut, complete\n")
    expect read_file("out/trials/walk/ankle.csv") == "10,10,v\n30,30,v\n"
  })
}

test "a wrong command line is refused" with scenarios {
  with_two_trials(() => {
    expect run_command("in out").exit_code == 2
    expect run_command("in out --sensor ../wrist").exit_code == 2
    expect run_command("in out --sensor wrist --max-gap 0s").exit_code == 2
    expect run_command("in out --sensor wrist --max-gap 99999999h").exit_code == 2
    expect run_command("in in --sensor wrist").exit_code == 2
    expect run_command("nowhere out --sensor wrist")
      == CommandResult { exit_code: 1, stderr: "trialcut: \"nowhere\": no such file or folder\n" }
  })
}

test "a --max-gap of any size is either refused or in the note" with scenarios {
  micros = (1 << each(1..=62)) + each(0, 1)
  with_two_trials(() => {
    result = cut("--sensor ankle", "--max-gap {micros}us")
    if micros <= 1 << 56 {
      expect result.exit_code == 0
      expect note_of("run") is some(note) and note.contains("\"max_gap\": {micros},")
    } else {
      expect result.exit_code == 2
    }
  })
}

fn own_limits(trial: Str) -> List<Size?> {
  note = json.decode_saved<cuts.Note>(note_of(trial) else panic("{trial} has no note"))
  note.sensors.map(noted => noted.max_gap)
}

test "a sensor can have its own gap limit, which is in the note if it differs" with scenarios {
  on_machine(() => {
    write_file("in/markers.txt", "c clock w 0 0\nd clock h 0 0\na start t 0\nb stop t 100\n")
    append("markers.txt", "e start u 100\nf stop u 200\n")
    write_file("in/w.log", "0,a\n20,a\n40,a\n60,a\n80,a\n100,a\n120,a\n180,a\n200,a\n")
    write_file("in/h.log", "0,60\n90,61\n180,62\n270,63\n")
    expect cut(w_and_h, "--max-gap 20us --max-gap h=90us")
      == printed("t: cut, complete\nu: cut, incomplete\n")
    expect own_limits("t") == [90, none]
    expect cut(w_and_h, "--max-gap 1s --max-gap h=0.09ms --max-gap w=20us --max-gap 20us")
      == printed("t: unchanged, complete\nu: unchanged, incomplete\n")
    expect cut(w_and_h, "--max-gap h=89us") == printed("t: cut, incomplete\nu: cut, complete\n")
    expect cut(w_and_h, "--max-gap h=100ms") == printed("t: cut, complete\nu: cut, complete\n")
    expect note_of("t")?.count("max_gap") == 1
  })
}

test "a bad gap limit is refused before OUT is made" with scenarios {
  (limits, complaint) = each(
    ("heart=1500ms", "--max-gap is given for heart, which no --sensor names"),
    ("h=1s --max-gap h=1s", "--max-gap is given twice for h"),
    ("h=0s", "must be more than 0"),
    ("h=99999999h", "is too long"),
    (
      each("h=", "=1s", "h", "h=5", "h=-1s", "h=1.5us", "1.5us", "h=w=1s", "h.x=1s"),
      "a length of time",
    ),
  )

  with_two_trials(() => {
    result = cut(w_and_h, "--max-gap {limits}")
    expect result.exit_code == 2 and result.stdout == "" and result.stderr.contains(complaint)
    expect not io.exists("out")
  })
}

test "the watcher still withdraws a trial after outdated/ has been tidied away" with scenarios {
  with_two_trials(() => {
    watcher = watch_two_trials()
    io.remove("out/outdated")
    withdrawn = "run: moved to outdated/\nrun: waiting for ankle, wrist to pass its end\n"
    expect_after(watcher, withdrawn, () => append("markers.txt", "m6 stop run 90\n"))
    expect note_of("run") is none
  })
}

fn output_paths() -> List<Text> { io.walk("out", _ => true).map(entry => entry.name) }

test "the watcher puts back whatever is removed from the top of its folder" with scenarios {
  is_removed = List.filled_by(4, _ => each(false, true))
  with_two_trials(() => {
    watcher = watch_two_trials()
    paths = output_paths()
    for at, name in io.list_names("out") {
      if is_removed[at] { io.remove_tree("out/{name}") }
    }

    wait(3s)
    expect output_paths() == paths and watcher.stderr() == ""
  })
}

test "the watcher stops if its whole output folder is removed" with scenarios {
  with_two_trials(() => {
    watcher = watch_two_trials()
    io.remove_tree("out")
    expect watcher.wait_for_exit(5s) == 1 and watcher.stderr().contains("output folder was removed")
  })
}

test "the watcher waits out a full disk, and says so once" with scenarios {
  with_two_trials(() => {
    watcher = watch_two_trials()
    watcher.signal(:stop)
    append("markers.txt", "m4 stop walk 45\n")
    set_disk_fault(:full)
    expect_after(watcher, "", () => {
      watcher.signal(:cont)
      wait(10s)
    })

    expect watcher.stderr().lines().size == 1 and watcher.stderr().contains("walk: can't be cut")
    expect read_file("out/trials/walk/ankle.csv") == "10,10,v\n30,30,v\n"
    expect_after(watcher, "walk: cut, complete\n", () => {
      set_disk_fault(:ok)
      wait(3s)
    })
  })
}

test "the watcher can start before the markers, and waits out a log that it can't read"
    with scenarios {
  with_two_trials(() => {
    remove_file("in/markers.txt")
    watcher = start_watching(limbs)
    expect_after(watcher, "", () => wait(1s))
    expect_after(watcher, "", () => {
      write_file("in/wrist.log.1", "1015,v\n")
      file_details.set_metadata(io.Folder.open_to_edit("in"), "wrist.log.1", mode: 0o200)
      write_file("in/markers.txt", two_trials)
      wait(10s)
    })

    expect watcher.stderr().lines().size == 1 and watcher.stderr().contains("(trying again)")
    expect_after(watcher, "walk: cut, complete\nrun: cut, complete\n", () => {
      file_details.set_metadata(io.Folder.open_to_edit("in"), "wrist.log.1", mode: 0o600)
    })

    expect read_file("out/trials/walk/wrist.csv") == "10,1010,v\n15,1015,v\n30,1030,v\n"
  })
}

test "a second watcher is refused, and the first stops if the session goes away" with scenarios {
  with_two_trials(() => {
    watcher = watch_two_trials()
    refused = cut(limbs)
    expect refused.exit_code == 1 and refused.stderr.contains("another trialcut is using")
    io.rename("in", "elsewhere") catch e { panic("can't move the session: {e}") }
    expect watcher.wait_for_exit(5s) == 1 and watcher.stderr().contains("removed or moved")
    expect note_of("walk") is not none
  })
}

test "a trial is cut, completed, mended, withdrawn and retracted" with scenarios {
  on_machine(() => {
    rows = "100,100,a\n150,150,b\n"
    absent = cut(just_w, files: [
      ("markers.txt", "{one_trial}x absent w 150\n"),
      ("w.log", "100,a\n150,b\n"),
      ("w.1.txt", "170,z\n"),
    ])

    stderr = "trialcut: w.1.txt isn't a plain log, so it's skipped\n"
    expect absent == CommandResult { exit_code: 0, stdout: "t: cut, incomplete\n", stderr }
    expect read_file("out/trials/t/w.csv") == rows

    append("markers.txt", "x retract\n")
    expect cut(just_w, files: [("w.log.1", "100,a\n150,b\n"), ("w.log", "200,c\n300,d\n")])
      == CommandResult { ..t_is_cut, stderr }
    expect read_file("out/trials/t/w.csv") == rows

    write_file("out/trials/t/w.csv", "100,100,edited\n")
    moved = "trialcut: t: its files have been changed, so they were moved to damaged/t.1\n"
    expect cut(just_w) == CommandResult { ..t_is_cut, stderr: stderr + moved }
    expect read_file("out/trials/t/w.csv") == rows

    // w was last seen at 300, but the only log that's left ends before the new stop.
    append("markers.txt", "b stop t 250\n")
    expect cut(just_w, files: [("w.log", "")])
      == CommandResult { exit_code: 3, stdout: "t: moved to outdated/\n{t_lags}", stderr }
    expect note_of("t") is none

    append("markers.txt", "a retract\nb retract\n")
    expect cut(just_w) == CommandResult { exit_code: 0, stdout: "t: retracted\n", stderr }
    expect note_of("t") is none and read_file("out/outdated/t/w.csv") == rows
    expect read_file("out/damaged/t.1/w.csv") == "100,100,edited\n"
  })
}

test "a damaged marker decides the exit code, even while a trial waits" with scenarios {
  on_machine(() => {
    result = cut(just_w, files: [
      ("markers.txt", "{one_trial}p pasue t 150\nd start u 0\ne start u 10\nf stop u 100\n"),
      ("w.log", "100,a\n150,b\n200,c\n"),
    ])

    expect result == CommandResult {
      exit_code: 1,
      stdout: "t: cut, complete\nu: waiting for all but one of its starts to be retracted\n",
      stderr: "trialcut: markers.txt, line 4: this isn't a marker, so it's skipped\n",
    }
  })
}
