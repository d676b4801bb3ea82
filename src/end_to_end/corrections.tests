// A correction or a late sample rebuilds just the trials that it affects.
import file_details
import io
import server/scenarios { read_file, remove_file, wait, write_file }
import ./helpers {
  append, cut, expect_after, expect_once, limbs, log, note_of, watch_two_trials, with_two_trials,
}

test "a correction rebuilds only the trials that it affects" with scenarios {
  with_two_trials(() => {
    _ = cut(limbs)
    append("markers.txt", "m3 resume walk 31\n")
    expect_once(0, "walk: cut, complete\nrun: unchanged, complete\n")
    expect read_file("out/trials/walk/ankle.csv") == "10,10,v\n"
    append("markers.txt", "c3 clock wrist 45 1045\nc4 clock wrist 65 1066\nm1 start walk 10\n")
    append("wrist.log", log(1080, 1080))
    expect_once(0, "walk: unchanged, complete\nrun: cut, complete\n")
    expect read_file("out/trials/run/wrist.csv") == "59,1060,v\n69,1070,v\n"
  })
}

test "a retracted trial is withdrawn, and one that no marker names is left alone" with scenarios {
  with_two_trials(() => {
    _ = cut(limbs)
    write_file("in/markers.txt", "m5 start run 50\nm5 retract\n")
    remove_file("out/session.txt")
    expect_once(0, "run: moved to outdated/\nrun: retracted\n")
    expect note_of("run") is none and note_of("walk") is not none
  })
}

test "the watcher adds a late sample at a trial's first instant" with scenarios {
  with_two_trials(() => {
    watcher = watch_two_trials()
    expect_after(watcher, "run: cut, complete\n", () => append("wrist.log.1", "1050,late\n"))
    expect read_file("out/trials/run/wrist.csv") == "50,1050,late\n50,1050,v\n60,1060,v\n"
  })
}

test "the watcher undoes a correction that was saved by a rebuild that then failed" with scenarios {
  with_two_trials(() => {
    watcher = watch_two_trials()
    io.make_folders("out/outdated/walk")
    file_details.set_metadata(io.Folder.open_to_edit("out"), "outdated", mode: 0o500)
    expect_after(watcher, "", () => append("markers.txt", "m4 stop walk 15\n"))
    expect watcher.stderr().contains("walk: can't be cut")
    expect read_file("out/trials/walk/ankle.csv") == "10,10,v\n"
    expect_after(watcher, "", () => append("markers.txt", "m4 stop walk 40\n"))
    expect read_file("out/trials/walk/ankle.csv") == "10,10,v\n30,30,v\n"
  })
}

test "the watcher looks at a finished trial again only if something has changed for it"
    with scenarios {
  with_two_trials(() => {
    watcher = watch_two_trials()

    // It would notice this if it read the trial.
    write_file("out/trials/walk/note.json", "edited")
    expect_after(watcher, "", () => append("ankle.log", log(80, 200)))
    expect_after(watcher, "", () => append("markers.txt", "m4 stop walk 40\n"))
    expect_after(watcher, "run: cut, complete\n", () => append("ankle.log.1", "69,late\n"))
    expect_after(watcher, "run: cut, complete\n", () => {
      io.remove_tree("out/trials/run") catch e { panic("can't remove the trial: {e}") }
      wait(3s)
    })

    expect note_of("walk") == "edited"
  })
}

test "a garbled time doesn't make the watcher look at the finished trials again" with scenarios {
  garbled = "{each(-5_000_000, 5_000_000)},v\n"
  writes: List<Text> = each(["80,v\n{garbled}90,v\n"], ["80,v\n{garbled}", "90,v\n"])
  with_two_trials(() => {
    io.rename("in/ankle.log", "in/ankle.log.1")
    watcher = watch_two_trials()
    if each(false, true) { expect_after(watcher, "", () => io.remove("in/ankle.log.1")) }

    // It would notice this if it read the trial.
    write_file("out/trials/walk/note.json", "edited")
    for lines in writes { expect_after(watcher, "", () => append("ankle.log", lines)) }
    expect_after(watcher, "", () => io.remove("in/ankle.log"))
  })
}
