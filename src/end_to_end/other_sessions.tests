// One session's trials are never mixed with another's, even if it's at the same path.
import file_details
import io
import sim
import server/scenarios {
  CommandResult, read_file, remove_file, run_command, start_command, wait, write_file,
}
import ../main { on_machine }
import ./helpers {
  after_first_run, append, cut, expect_after, expect_once, first_rows, just_w, limbs, log,
  markers_refusal, one_trial, output_state, start_watching, t_is_cut, t_is_unchanged, two_trials,
  watch_two_trials, with_two_trials,
}

test "one session's trials aren't mixed with another's" with scenarios {
  with_two_trials(() => {
    _ = cut(limbs)
    expect run_command("./in/ out {limbs} --once").exit_code == 0
    io.rename("in", "other")
    other = "other out {limbs} --once"
    refused = run_command(other)
    expect refused.exit_code == 1 and refused.stderr.contains("is another session's")
    remove_file("out/session.txt")
    expect run_command(other).stdout == "walk: unchanged, complete\nrun: unchanged, complete\n"
  })
}

// The first session is day/in. The next has the same trials, and other values.
fn in_two_sessions(scene: fn()) {
  on_machine(() => {
    write_file("day/in/markers.txt", two_trials)
    write_file("day/in/ankle.log", log(0, 70))
    write_file("next/in/markers.txt", two_trials.replace("stop run 70", "stop run 55"))
    write_file("next/in/ankle.log", log(0, 70).replace("v", "next"))
    scene()
  })
}

// No event tells the watcher of this, since it only watches the session's own folder.
fn swap_sessions() {
  io.rename("day", "yesterday") catch e { panic("can't move the session: {e}") }
  io.rename("next", "day") catch e { panic("can't move the session: {e}") }
}

test "the watcher stops if its path comes to lead to another session" with scenarios {
  in_two_sessions(() => {
    watcher = start_command("day/in out --sensor ankle")
    wait(1s)
    swap_sessions()
    wait(3s)
    expect read_file("out/trials/run/ankle.csv") == "50,50,v\n60,60,v\n"
    expect watcher.wait_for_exit(1s) == 1 and watcher.stderr().contains("removed or moved")
  })
}

test "a session that's replaced between any two file operations is never mixed with the next"
    with scenarios {
  set_time_limit(120s)
  operation = each(1..=280)
  in_two_sessions(() => {
    (result, swapped) = sim.pause_at_file_operation(
      operation,
      1m,
      () => run_command("day/in out --sensor ankle --once"),
      _ => swap_sessions(),
    )

    if operation == 280 { expect swapped is none }  // So no operation was left out.
    (walk, run) = (read_file("out/trials/walk/ankle.csv"), read_file("out/trials/run/ankle.csv"))
    if result.exit_code != 0 {
      expect result.exit_code == 1 and result.stderr.contains("removed or moved")
      expect run is none and (walk is none or walk == "10,10,v\n30,30,v\n")
    } else if walk == "10,10,v\n30,30,v\n" {
      expect run == "50,50,v\n60,60,v\n"
    } else {
      expect walk == "10,10,next\n30,30,next\n" and run == "50,50,next\n"
    }
  })
}

test "a new session at the old path is refused, and added markers aren't" with scenarios {
  after_first_run(() => {
    refused = cut(just_w, files: [
      ("markers.txt", "c clock w 0 0\na start t 300\nb stop t 400\n"),
      ("w.log", "300,c\n320,c\n340,c\n360,c\n380,c\n400,c\n"),
    ])

    expect refused.exit_code == 1
      and refused.stdout == ""
      and refused.stderr.contains("markers.txt")
    expect read_file("out/trials/t/w.csv") == first_rows
    expect cut(just_w, files: [("markers.txt", "{one_trial}b stop t 160\n"), ("w.log", "220,a\n")])
      == t_is_cut
    expect read_file("out/trials/t/w.csv") == "100,100,a\n120,120,a\n140,140,a\n"
  })
}

type MarkersEdit = cut_short | change_byte | insert_line | remove_file

test "an edit to the markers is refused just if it's in the whole lines, and OUT stays as it was"
    with scenarios {
  set_time_limit(120s)
  (how, is_watching) = (each(MarkersEdit.all), each(false, true))
  (whole, unfinished) = ("{one_trial}#\n", "#?")
  text = whole + unfinished
  at = if how is :remove_file { 0 } else { each(0..text.size) }
  after_first_run(() => {
    watcher = start_watching(just_w)
    wait(1s)
    append("markers.txt", text[one_trial.size..])
    wait(1s)
    watcher.signal(if is_watching { :stop } else { :kill })
    wait(1s)

    // A run that went on would put this back, and rebuild the trial.
    io.remove("out/outdated")
    append("w.log.1", "100,late\n")
    before = output_state()
    match how {
      :cut_short => write_file("in/markers.txt", text[..at])
      :change_byte => write_file("in/markers.txt", "{text[..at]}!{text[at + 1..]}")
      :insert_line => write_file("in/markers.txt", "{text[..at]}\t\n{text[at..]}")
      :remove_file => remove_file("in/markers.txt")
    }

    if is_watching { watcher.signal(:cont) }
    next = if is_watching { watcher } else { start_watching(just_w) }
    wait(3s)
    if at < whole.size {
      expect next.stderr() == markers_refusal and next.wait_for_exit(1s) == 1
      expect output_state() == before
    } else {
      expect next.stderr() == "" and read_file("out/trials/t/w.csv")?.contains("late") == true
    }
  })
}

test "a refusal leaves even a killed run's draft, and removing session.txt accepts the edit"
    with scenarios {
  set_time_limit(120s)
  operation = each(1..=240)
  after_first_run(() => {
    append("markers.txt", "b stop t 160\n")
    (_, killed) = sim.pause_at_file_operation(operation, 1m, () => cut(just_w), id => sim.kill(id))
    if operation == 240 { expect killed is none }  // So no operation was left out.
    before = output_state()
    expect cut(just_w, files: [("markers.txt", one_trial.replace("200", "140"))])
      == CommandResult { exit_code: 1, stderr: markers_refusal }
    expect output_state() == before
    remove_file("out/session.txt")
    expect cut(just_w) == t_is_cut and io.list_names("out/trials") == ["t"]
    expect cut(just_w, files: [("markers.txt", one_trial)]).stderr == markers_refusal
  })
}

test "an OUT that only has its session's path opens, and remembers from then on" with scenarios {
  after_first_run(() => {
    saved = read_file("out/session.txt") else panic("it was just made")
    write_file("out/session.txt", "{saved.cut('\n').0}\n")
    expect cut(just_w) == t_is_unchanged
    expect cut(just_w, files: [("markers.txt", "")]).stderr == markers_refusal
  })
}

test "the watcher still refuses an edit if session.txt was removed, or a log can't be read"
    with scenarios {
  with_two_trials(() => {
    watcher = watch_two_trials()
    if each(false, true) {
      remove_file("out/session.txt")
    } else {
      write_file("in/wrist.log.1", "")
      file_details.set_metadata(io.Folder.open_to_edit("in"), "wrist.log.1", mode: 0o200)
    }

    wait(3s)
    write_file("in/markers.txt", one_trial)
    expect watcher.wait_for_exit(5s) == 1 and watcher.stderr().ends_with(markers_refusal)
    expect_once(1, "", markers_refusal)
  })
}

test "while session.txt can't be saved, a trial is withdrawn but not rebuilt" with scenarios {
  with_two_trials(() => {
    watcher = watch_two_trials()
    file_details.set_metadata(io.Folder.open_to_edit("out"), "session.txt", mode: 0o400)
    expect_after(watcher, "", () => append("markers.txt", "# a comment\n"))
    expect watcher.stderr().contains("session.txt") and watcher.stderr().contains("(trying again)")
    withdrawn = "run: moved to outdated/\nrun: waiting for ankle, wrist to pass its end\n"
    expect_after(
      watcher,
      withdrawn,
      () => append("markers.txt", "m4 stop walk 45\nm6 stop run 90\n"),
    )
    expect_after(watcher, "walk: cut, complete\n", () => {
      file_details.set_metadata(io.Folder.open_to_edit("out"), "session.txt", mode: 0o600)
      wait(3s)
    })

    expect read_file("out/session.txt")?.ends_with("m6 stop run 90\n") == true
  })
}
