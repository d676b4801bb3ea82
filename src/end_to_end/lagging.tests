// A trial waits until every sensor has passed its end or been declared absent, even if a time is
// garbled.
import io
import server/scenarios { CommandResult, HostProcess, read_file, wait, write_file }
import ../main { on_machine }
import ./helpers {
  append, cut, expect_after, expect_once, just_w, limbs, log, note_of, one_trial, printed,
  start_watching, t_lags, watch_two_trials, with_two_trials, without_warnings,
}

test "a lagging sensor holds a trial until it's declared absent, and may still catch up"
    with scenarios {
  with_two_trials(() => {
    write_file("in/wrist.log", log(1000, 1050))
    expect_once(3, "walk: cut, complete\nrun: waiting for wrist to pass its end\n")
    expect note_of("run") is none
    append("markers.txt", "a1 absent wrist 55\n")
    expect_once(0, "walk: unchanged, complete\nrun: cut, incomplete\n")
    expect read_file("out/trials/run/wrist.csv") == "50,1050,v\n"
    append("wrist.log", log(1060, 1070))
    expect_once(0, "walk: unchanged, complete\nrun: cut, complete\n")
  })
}

test "the watcher cuts a trial as soon as its last sensor passes the end" with scenarios {
  with_two_trials(() => {
    watcher = watch_two_trials()
    expect_after(
      watcher,
      "hop: waiting for a start marker\n",
      () => append("markers.txt", "m8 stop hop 90\n"),
    )
    expect_after(
      watcher,
      "hop: waiting for ankle, wrist to pass its end\n",
      () => append("markers.txt", "m7 start hop 70\n"),
    )
    expect_after(
      watcher,
      "hop: waiting for wrist to pass its end\n",
      () => append("ankle.log", log(80, 90)),
    )
    expect_after(watcher, "", () => append("wrist.log", "1080,v\n1090,"))
    expect_after(watcher, "hop: cut, complete\n", () => append("wrist.log", "v\n"))
    expect_after(watcher, "walk: cut, complete\n", () => append("markers.txt", "m4 stop walk 45\n"))
    expect_after(watcher, "", () => wait(10s))
    watcher.signal(:term)
    expect watcher.wait_for_exit(1s) == 143 and watcher.stderr() == ""
  })
}

test "the watcher rebuilds a trial as its absent sensor catches up" with scenarios {
  with_two_trials(() => {
    watcher = watch_two_trials()
    expect_after(watcher, "", () => append("ankle.log", log(80, 90)))
    hop = "a1 absent wrist 75\nm7 start hop 70\nm8 stop hop 90\n"
    expect_after(watcher, "hop: cut, incomplete\n", () => append("markers.txt", hop))
    expect_after(watcher, "hop: cut, incomplete\n", () => append("wrist.log", log(1080, 1080)))
    expect read_file("out/trials/hop/wrist.csv") == "70,1070,v\n80,1080,v\n"
    expect_after(watcher, "hop: cut, complete\n", () => append("wrist.log", log(1090, 1090)))
  })
}

test "a stop that's moved past a lagging sensor withdraws the trial" with scenarios {
  with_two_trials(() => {
    _ = cut(limbs)
    append("markers.txt", "m6 stop run 80\n")
    append("ankle.log", log(80, 80))
    withdrawn = "run: moved to outdated/\nrun: waiting for wrist to pass its end\n"
    expect_once(3, "walk: unchanged, complete\n{withdrawn}")
    expect note_of("run") is none and read_file("out/outdated/run/note.json") is not none
    append("wrist.log", log(1080, 1080))
    expect_once(0, "walk: unchanged, complete\nrun: cut, complete\n")
    expect read_file("out/outdated/run/note.json") is none
  })
}

test "a clock that goes back in a new log gets a warning, and its samples go where they say"
    with scenarios {
  with_two_trials(() => {
    io.rename("in/ankle.log", "in/ankle.log.1")
    write_file("in/ankle.log", log(5, 15))
    warning = "trialcut: ankle.log: the time goes back, from 70 in another log to 5\n"
    expect_once(3, "walk: waiting for ankle to pass its end\nrun: cut, complete\n", warning)
    append("ankle.log", log(45, 45))
    expect_once(0, "walk: cut, complete\nrun: unchanged, complete\n", warning)
    expect read_file("out/trials/walk/ankle.csv") == "10,10,v\n15,15,v\n30,30,v\n"
  })
}

test "deleting a rebooted sensor's log doesn't free a trial that it was last seen during"
    with scenarios {
  on_machine(() => {
    rebooted = cut(just_w, files: [
      ("markers.txt", one_trial),
      ("w.log.1", "100,a\n150,a\n200,a\n"),
      ("w.log", "5,b\n105,b\n125,b\n"),
    ])

    stderr = "trialcut: w.log: the time goes back, from 200 in another log to 5\n"
    expect rebooted == CommandResult { exit_code: 3, stdout: t_lags, stderr }
    expect cut(just_w, files: [("w.log", "")]) == printed(t_lags, exit_code: 3)
  })
}

// The ankle dies just after it has begun a line with "3", and carries on from 40.
test "a torn line doesn't let a lagging sensor's short trial be complete" with scenarios {
  with_two_trials(() => {
    write_file("in/ankle.log", "{log(0, 30)}3{log(40, 40)}")
    _ = cut(limbs)
    append("ankle.log", log(50, 60))
    result = cut(limbs)
    expect note_of("run") is none
    expect result.exit_code == 3 and result.stdout.ends_with("waiting for ankle to pass its end\n")
    append("ankle.log", "65,v\n70,v\n")
    expect cut(limbs).stdout == "walk: unchanged, complete\nrun: cut, complete\n"
  })
}

test "wherever a wild time comes, no trial is complete while its sensor is still in it"
    with scenarios {
  set_time_limit(120s)
  (wild_before, is_rotated, is_absent) = (each(0..15) * 5, each(false, true), each(false, true))
  with_two_trials(() => {
    write_file("in/ankle.log", "")
    if is_absent { append("markers.txt", "a1 absent ankle 0\n") }
    _watcher = start_watching(limbs)
    for time in 0..=70 by 5 {
      if time == wild_before {
        append("ankle.log", "9999,v\n")
        if is_rotated { io.rename("in/ankle.log", "in/ankle.log.1") }
        wait(1s)
      }

      append("ankle.log", "{time},v\n")
      wait(1s)
      for (trial, start, stop) in [("walk", 10, 40), ("run", 50, 70)] {
        is_complete = note_of(trial) is some(note) and note.contains(`"status": "complete"`)
        expect is_complete == (time >= stop)
        if start <= time < stop { expect (note_of(trial) is not none) == is_absent }
      }
    }
  })
}

// By this limit, t has no gap if its last sample is at 170.
const loose_limit = "--max-gap 50us"

const garbled_run = "100,a\n120,b\n130140,c\n"
const good_lines = "150,d\n170,e\n"

test "a rotation doesn't bring back a garbled time that good lines followed" with scenarios {
  on_machine(() => {
    expect without_warnings(cut(just_w, loose_limit, [
      ("markers.txt", one_trial),
      ("w.log", garbled_run),
    ])) == printed("t: cut, incomplete\n")
    var stdout = "t: moved to outdated/\n{t_lags}"
    lines = garbled_run + good_lines
    if each(true, false) {
      expect without_warnings(cut(just_w, loose_limit, [("w.log", lines)]))
        == printed(stdout, exit_code: 3)
      stdout = t_lags
    }

    expect without_warnings(cut(just_w, loose_limit, [("w.log.1", lines), ("w.log", "")]))
      == printed(stdout, exit_code: 3)
  })
}

test "a garbled time that ends an older log passes no trial that the newest ends in"
    with scenarios {
  on_machine(() => {
    expect without_warnings(cut(just_w, loose_limit, [
      ("markers.txt", one_trial),
      ("w.log.2", "20,a\n40,b\n5060,c\n"),
      ("w.log.1", "80,d\n100,e\n120,f\n150,g\n170,h\n"),
      ("w.log", ""),
    ])) == printed(t_lags, exit_code: 3)
  })
}

type Tidying = rename | copy_and_empty | empty | delete(u8) | restart

type Tidyings = List<Tidying> where it.size <= 6

// The rotated logs get names in no order.
fn tidy(edit watcher: HostProcess, how: Tidying) {
  rotated: Path = "in/w.log.{Random.below(1 << 40)}"
  append("w.log", "")
  match how {
    :rename => io.rename("in/w.log", rotated)
    :copy_and_empty | :empty => {
      if how is :copy_and_empty { io.copy_file("in/w.log", rotated) }
      io.open_to_write("in/w.log").resize(0)
    }
    :delete(choice) => {
      names = io.list_names("in").filter(name => name.starts_with("w."))
      io.remove("in/{names[Int(choice) % names.size]}")
    }
    :restart => {
      watcher.signal(:kill)
      _ = watcher.wait_for_exit(1s)
      watcher = start_watching(just_w, loose_limit)
    }
  }

  wait(1s)
}

data Written { is_garbled: Bool, then: Tidying? }

type Writing = List<Written> where it.size <= 8

test "however the logs are tidied, a trial waits while its sensor's last good line is in it" (
  lines: Writing,
  afterward: Tidyings,
) with scenarios {
  set_time_limit(120s)
  on_machine(() => {
    write_file("in/markers.txt", one_trial)
    var watcher = start_watching(just_w, loose_limit)
    for at, line in lines {
      append("w.log", "{90 + 10 * at}{if line.is_garbled { "999" } else { "" }},v\n")
      if line.then is some(how) { tidy(edit watcher, how) } else { wait(1s) }
    }

    append("w.log", "170,v\n")
    wait(1s)
    for how in afterward {
      tidy(edit watcher, how)
      expect note_of("t") is none and watcher.stdout().ends_with(t_lags)
    }

    append("w.log", "200,v\n")
    tidy(edit watcher, :rename)
    expect note_of("t") is not none
  })
}
