// These tests run the real main on a simulated machine. Those of each rule are in end_to_end/.
import server/scenarios { CommandResult, read_file, write_file }
import ./end_to_end/helpers {
  append, cut, expect_once, just_w, note_of, one_trial, t_is_cut, t_lags, with_two_trials,
}

// Runs the scene on an empty machine that has the program.
pub fn on_machine(scene: fn()) { scenarios.run(main, autostart: false, scene) }

test "each trial gets a folder of aligned samples and a note" with scenarios {
  with_two_trials(() => {
    expect_once(0, "walk: cut, complete\nrun: cut, complete\n")
    expect read_file("out/trials/walk/ankle.csv") == "10,10,v\n30,30,v\n"
    expect read_file("out/trials/walk/wrist.csv") == "10,1010,v\n30,1030,v\n"
    expect read_file("out/trials/run/wrist.csv") == "50,1050,v\n60,1060,v\n"
    expect note_of("walk") is some(note) and note.contains(`"status": "complete"`)
  })
}

test "a trial is cut, completed, mended, withdrawn and retracted" with scenarios {
  on_machine(() => {
    rows = "100,100,a\n150,150,b\n"
    absent = cut(just_w, files: [
      ("markers.txt", "{one_trial}x absent w 150\n"),
      ("w.log", "100,a\n150,b\n"),
      ("w.1.txt", "170,z\n"),
    ])

    stderr = "trialcut: w.1.txt isn't a plain log, so it's skipped\n"
    expect absent == CommandResult { exit_code: 0, stdout: "t: cut, incomplete\n", stderr }
    expect read_file("out/trials/t/w.csv") == rows

    append("markers.txt", "x retract\n")
    expect cut(just_w, files: [("w.log.1", "100,a\n150,b\n"), ("w.log", "200,c\n300,d\n")])
      == CommandResult { ..t_is_cut, stderr }
    expect read_file("out/trials/t/w.csv") == rows

    write_file("out/trials/t/w.csv", "100,100,edited\n")
    moved = "trialcut: t: its files have been changed, so they were moved to damaged/t.1\n"
    expect cut(just_w) == CommandResult { ..t_is_cut, stderr: stderr + moved }
    expect read_file("out/trials/t/w.csv") == rows

    // w was last seen at 300, but the only log that's left ends before the new stop.
    append("markers.txt", "b stop t 250\n")
    expect cut(just_w, files: [("w.log", "")])
      == CommandResult { exit_code: 3, stdout: "t: moved to outdated/\n{t_lags}", stderr }
    expect note_of("t") is none

    append("markers.txt", "a retract\nb retract\n")
    expect cut(just_w) == CommandResult { exit_code: 0, stdout: "t: retracted\n", stderr }
    expect note_of("t") is none and read_file("out/outdated/t/w.csv") == rows
    expect read_file("out/damaged/t.1/w.csv") == "100,100,edited\n"
  })
}
