// No trial is cut from two sources that clash, and it's cut again once they don't.
import io
import server/scenarios { read_file, remove_file, wait, write_file }
import ../main { on_machine }
import ./helpers {
  after_first_run, after_neighbors, append, both_are_cut, cut, expect_after, files_of, first_rows,
  first_run, just_t_is_cut, just_w, lead_in_of, log, neighbor_options, neither_is_cut, note_of,
  one_trial, printed, resting_rows, resting_run, start_watching, t_clashes, t_is_cut,
  watch_two_trials, with_back_to_back, with_only_saved_lead_ins, with_two_trials,
}

const second_run = "105,b\n125,b\n145,b\n165,b\n185,b\n205,b\n"

test "a restarted clock holds up a finished trial until its log is taken away" with scenarios {
  after_first_run(() => {
    note = note_of("t")
    expect cut(just_w, files: [("w.log", "5,b\n25,b\n45,b\n65,b\n85,b\n{second_run}")])
      == printed("t: moved to outdated/\n{t_clashes}", exit_code: 3)
    expect read_file("out/outdated/t/w.csv") == first_rows
    expect read_file("out/outdated/t/note.json") == note and note_of("t") is none
    expect cut(just_w, files: [("w.log", "220,a\n")]) == t_is_cut
    expect read_file("out/trials/t/w.csv") == first_rows
  })
}

test "two runs in one log hold up only the trial that has both" with scenarios {
  on_machine(() => {
    result = cut(just_w, files: [
      ("markers.txt", "{one_trial}d start u 0\ne stop u 100\n"),
      ("w.log", "0,a\n20,a\n40,a\n60,a\n80,a\n{first_run}{second_run}"),
    ])

    expect result.exit_code == 3 and result.stdout == "{t_clashes}u: cut, complete\n"
  })
}

test "a rotation, a copy and a stray line are no clash" with scenarios {
  on_machine(() => {
    result = cut(just_w, files: [
      ("markers.txt", one_trial),
      ("w.log.3", "100,a\n110,a\n120,a\n120,b\n"),
      ("w.log.2", "100,a\n110,a\n"),
      ("w.log", "120,c\n120,d\n170,stray\n140,a\n180,a\n200,a\n"),
    ])

    expect result.exit_code == 0 and result.stdout == t_is_cut.stdout
    expect read_file("out/trials/t/w.csv")?.lines().size == 9
  })
}

test "a log of scattered samples that a trial and a lead-in already have is no clash"
    with scenarios {
  after_neighbors(() => {
    write_file("in/w.log.1", log(130, 140) + log(170, 180))
    write_file("in/w.log", log(300, 300))
    expect cut(just_w, neighbor_options) == printed(neither_is_cut)
  })
}

test "a clash comes after a lagging sensor, and outlasts its being declared absent" with scenarios {
  on_machine(() => {
    lagging = cut(just_w, files: [
      ("markers.txt", one_trial),
      ("w.log.1", "100,a\n120,a\n140,a\n"),
      ("w.log", "100,b\n120,b\n140,b\n"),
    ])

    expect lagging.stdout == "t: waiting for w to pass its end\n"
    absent = cut(just_w, files: [("markers.txt", "{one_trial}x absent w 0\n")])
    expect absent.exit_code == 3 and absent.stdout == t_clashes
  })
}

const intruder = "52,b\n56,b\n62,b\n"
const run_clashes = "run: moved to outdated/\nrun: waiting for the samples from ankle to agree\n"

test "once two short logs are deleted, a saved intruder clashes at its next sample" with scenarios {
  with_two_trials(() => {
    write_file("in/ankle.log", log(80, 80))
    write_file("in/ankle.log.1", log(0, 50) + "54,v\n")
    write_file("in/ankle.log.2", log(60, 70))
    write_file("in/ankle.log.3", intruder)
    watcher = watch_two_trials()
    expect_after(watcher, "", () => io.remove("in/ankle.log.1"))
    expect_after(watcher, "", () => io.remove("in/ankle.log.2"))
    expect_after(watcher, run_clashes, () => append("ankle.log.3", "66,b\n"))
  })
}

// The run has a sample between its first and its last, or nothing could clash with it.
const busy_ankle = "{log(0, 50)}55,v\n{log(60, 70)}"

type Remedy = delete_log | rename_log | empty_log | mend_log | pause_trial

test "the watcher cuts a trial again as soon as its clash is gone" with scenarios {
  remedy = each(Remedy.all)
  with_two_trials(() => {
    write_file("in/ankle.log", busy_ankle)
    watcher = watch_two_trials()
    original = files_of("run")
    expect_after(watcher, run_clashes, () => append("ankle.log.1", intruder))
    expect_after(watcher, "run: cut, complete\n", () => match remedy {
      :delete_log => io.remove("in/ankle.log.1")
      :rename_log => io.rename("in/ankle.log.1", "in/intruder")
      :empty_log => io.open_to_write("in/ankle.log.1").resize(0)
      :mend_log => io.save("in/ankle.log.1", "0,v\n")
      :pause_trial => append("markers.txt", "m7 pause run 51\n")
    })

    if remedy is not :pause_trial { expect files_of("run") == original }
  })
}

test "the watcher doesn't keep reading a trial with a clash, but sees its folder go"
    with scenarios {
  with_two_trials(() => {
    write_file("in/ankle.log", busy_ankle)
    watcher = watch_two_trials()
    expect_after(watcher, run_clashes, () => io.save("in/ankle.log", "{intruder}70,b\n"))

    // It would notice this if it read the trial.
    write_file("out/outdated/run/note.json", "edited")
    expect_after(watcher, "", () => append("ankle.log", log(80, 200)))
    expect_after(watcher, "run: cut, complete\n", () => {
      io.remove_tree("out/outdated/run")
      wait(3s)
    })

    expect read_file("out/trials/run/ankle.csv") == "52,52,b\n56,56,b\n62,62,b\n"
  })
}

test "a stray line in a lead-in hides no clash in its trial" with scenarios {
  after_first_run(() => {
    write_file("in/w.log.1", "105,b\n125,b\n90,stray\n145,b\n")
    expect cut(just_w, "--lead-in 60us").stdout == "t: moved to outdated/\n{t_clashes}"
  })
}

test "the watcher sees a late sample in a lead-in, and a clash there come and go" with scenarios {
  with_back_to_back(() => {
    write_file("in/w.log", "1050,z\n{resting_run}")
    watcher = start_watching(just_w, "--lead-in 60us")
    expect_after(watcher, both_are_cut, () => wait(1s))
    expect_after(watcher, "", () => append("w.log.1", "1039,x\n"))
    expect_after(watcher, t_is_cut.stdout, () => append("w.log.1", "1040,y\n"))
    rows = "40,1040,y\n50,1050,z\n{resting_rows}"
    expect lead_in_of("t") == rows

    withdrawn = "t: moved to outdated/\n{t_clashes}"
    expect_after(watcher, withdrawn, () => append("w.log.2", "1055,r\n1065,r\n1075,r\n"))
    expect read_file("out/outdated/t/w.lead-in.csv") == rows
    expect_after(watcher, t_is_cut.stdout, () => io.remove("in/w.log.2"))
    expect lead_in_of("t") == rows
  })
}

test "a reboot that logs only a lead-in's times clashes with what was saved" with scenarios {
  with_only_saved_lead_ins(() => {
    write_file("in/w.log", "1070,late\n")
    expect cut(just_w, "--lead-in 60us") == printed(just_t_is_cut)
    original = files_of("t")
    write_file("in/w.log", "1045,r\n1065,r\n1085,r\n")
    stdout = "t: moved to outdated/\n{t_clashes}u: unchanged, complete\n"
    expect cut(just_w, "--lead-in 60us") == printed(stdout, exit_code: 3)
    expect cut(just_w) == printed(both_are_cut)
    remove_file("in/w.log")
    expect cut(just_w, "--lead-in 60us") == printed(both_are_cut) and files_of("t") == original
  })
}
