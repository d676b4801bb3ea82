// What goes on, and what stops, when a marker, a file or a folder can't be used.
import file_details
import io
import server/scenarios { CommandResult, read_file, remove_file, set_disk_fault, wait, write_file }
import ../main { on_machine }
import ./helpers {
  append, cut, expect_after, expect_once, just_w, limbs, note_of, one_trial, start_watching,
  two_trials, watch_two_trials, with_two_trials,
}

test "a damaged marker or a trial that can't be saved doesn't stop the others" with scenarios {
  with_two_trials(() => {
    append("markers.txt", "m7 pasue run 55\n")
    skipped = "trialcut: markers.txt, line 9: this isn't a marker, so it's skipped\n"
    expect_once(1, "walk: cut, complete\nrun: cut, complete\n", skipped)
    append("markers.txt", "m7 pause run 55\n")
    io.remove_tree("out/trials/walk") catch _ { panic("it's there") }
    write_file("out/trials/walk", "in the way")
    result = cut(limbs)
    expect result.exit_code == 1 and result.stdout == "run: cut, complete\n"
    expect result.stderr.starts_with("trialcut: walk: can't be cut: ")
  })
}

test "a damaged marker decides the exit code, even while a trial waits" with scenarios {
  on_machine(() => {
    result = cut(just_w, files: [
      ("markers.txt", "{one_trial}p pasue t 150\nd start u 0\ne start u 10\nf stop u 100\n"),
      ("w.log", "100,a\n150,b\n200,c\n"),
    ])

    expect result == CommandResult {
      exit_code: 1,
      stdout: "t: cut, complete\nu: waiting for all but one of its starts to be retracted\n",
      stderr: "trialcut: markers.txt, line 4: this isn't a marker, so it's skipped\n",
    }
  })
}

test "the watcher waits out a full disk, and says so once" with scenarios {
  with_two_trials(() => {
    watcher = watch_two_trials()
    watcher.signal(:stop)
    append("markers.txt", "m4 stop walk 45\n")
    set_disk_fault(:full)
    expect_after(watcher, "", () => {
      watcher.signal(:cont)
      wait(10s)
    })

    expect watcher.stderr().lines().size == 1 and watcher.stderr().contains("walk: can't be cut")
    expect read_file("out/trials/walk/ankle.csv") == "10,10,v\n30,30,v\n"
    expect_after(watcher, "walk: cut, complete\n", () => {
      set_disk_fault(:ok)
      wait(3s)
    })
  })
}

test "the watcher can start before the markers, and waits out a log that it can't read"
    with scenarios {
  with_two_trials(() => {
    remove_file("in/markers.txt")
    watcher = start_watching(limbs)
    expect_after(watcher, "", () => wait(1s))
    expect_after(watcher, "", () => {
      write_file("in/wrist.log.1", "1015,v\n")
      file_details.set_metadata(io.Folder.open_to_edit("in"), "wrist.log.1", mode: 0o200)
      write_file("in/markers.txt", two_trials)
      wait(10s)
    })

    expect watcher.stderr().lines().size == 1 and watcher.stderr().contains("(trying again)")
    expect_after(watcher, "walk: cut, complete\nrun: cut, complete\n", () => {
      file_details.set_metadata(io.Folder.open_to_edit("in"), "wrist.log.1", mode: 0o600)
    })

    expect read_file("out/trials/walk/wrist.csv") == "10,1010,v\n15,1015,v\n30,1030,v\n"
  })
}

test "the watcher still withdraws a trial after outdated/ has been tidied away" with scenarios {
  with_two_trials(() => {
    watcher = watch_two_trials()
    io.remove("out/outdated")
    withdrawn = "run: moved to outdated/\nrun: waiting for ankle, wrist to pass its end\n"
    expect_after(watcher, withdrawn, () => append("markers.txt", "m6 stop run 90\n"))
    expect note_of("run") is none
  })
}

fn output_paths() -> List<Text> { io.walk("out", _ => true).map(entry => entry.name) }

test "the watcher puts back whatever is removed from the top of its folder" with scenarios {
  is_removed = List.filled_by(4, _ => each(false, true))
  with_two_trials(() => {
    watcher = watch_two_trials()
    paths = output_paths()
    for at, name in io.list_names("out") {
      if is_removed[at] { io.remove_tree("out/{name}") }
    }

    wait(3s)
    expect output_paths() == paths and watcher.stderr() == ""
  })
}

test "the watcher stops if its whole output folder is removed" with scenarios {
  with_two_trials(() => {
    watcher = watch_two_trials()
    io.remove_tree("out")
    expect watcher.wait_for_exit(5s) == 1 and watcher.stderr().contains("output folder was removed")
  })
}

test "a second watcher is refused, and the first stops if the session goes away" with scenarios {
  with_two_trials(() => {
    watcher = watch_two_trials()
    refused = cut(limbs)
    expect refused.exit_code == 1 and refused.stderr.contains("another trialcut is using")
    io.rename("in", "elsewhere") catch e { panic("can't move the session: {e}") }
    expect watcher.wait_for_exit(5s) == 1 and watcher.stderr().contains("removed or moved")
    expect note_of("walk") is not none
  })
}
