// Kills, power cuts and disk errors leave each trial whole, and lose no sample.
import io
import server/scenarios { power_loss, read_file, remove_file, write_file }
import ./helpers {
  after_first_run, append, cut, delete_logs, expect_once, files_of, first_rows, just_w, limbs,
  markers_refusal, one_trial, printed, t_is_cut, t_lags, table_file, table_path, two_trials,
  w_and_h, with_two_rates, with_two_trials,
}

// With the logs deleted, a sample that the rebuild lost would be gone for good.
test "whatever fails during a rebuild, the trial is the old one or the new one" with scenarios {
  with_two_trials(() => {
    _ = cut(limbs)
    (old_walk, old_run) = (files_of("walk"), files_of("run"))
    delete_logs()
    append("markers.txt", "m1 start walk 15\n")
    io.sync_tree("in")
    is_done = simulate(() => cut(limbs).exit_code == 0)
    after_failure = files_of("walk")

    expect cut(limbs).exit_code == 0
    new_walk = files_of("walk")
    expect new_walk["ankle.csv"] == "30,30,v\n" and new_walk["wrist.csv"] == "30,1030,v\n"
    expect new_walk["note.json"] != old_walk["note.json"]
    expect after_failure == new_walk or (after_failure == old_walk and not is_done)
    power_loss()
    expect files_of("walk") == new_walk and files_of("run") == old_run

    // The power cut can bring back a hidden draft, which the next run removes.
    expect_once(0, "walk: unchanged, complete\nrun: unchanged, complete\n")
    expect io.list_names("out/trials") == ["run", "walk"]
    append("markers.txt", "m1 start walk 10\n")
    expect cut(limbs).exit_code == 0 and files_of("walk") == old_walk
  })
}

test "whatever fails while a trial is withdrawn and cut again, it keeps its samples"
    with scenarios {
  with_two_trials(() => {
    _ = cut(limbs)
    old_walk = files_of("walk")
    delete_logs()
    append("markers.txt", "m4 retract\n")
    io.sync_tree("in")
    restored = "{two_trials}m4 retract\nm4 stop walk 40\n"
    simulate(() => {
      _ = cut(limbs)
      write_file("in/markers.txt", restored)
      _ = cut(limbs)
    })

    expect files_of("walk") == old_walk or files_of("walk").is_empty()
    write_file("in/markers.txt", restored)
    expect cut(limbs).exit_code == 0 and files_of("walk") == old_walk
    expect io.list_names("out/outdated").is_empty()
  })
}

test "whatever fails as a table is added, changed or dropped, it goes with the rest of its folder"
    with scenarios {
  set_time_limit(120s)
  (earlier, later) = each(("", "--join 20us"), ("--join 20us", "--join 20us"), ("--join 20us", ""))
  with_two_rates(() => {
    _ = cut(w_and_h, earlier)
    old_folder = (files_of("t", apart_from: table_file), read_file(table_path))
    for name in ["w", "h"] { remove_file("in/{name}.log") }
    append("markers.txt", "a start t 110\n")
    io.sync_tree("in")
    is_done = simulate(() => cut(w_and_h, later).exit_code == 0)
    power_loss()
    after_failure = (files_of("t", apart_from: table_file), read_file(table_path))

    expect cut(w_and_h, later).exit_code == 0 and not io.exists("out/damaged")
    new_folder = (files_of("t", apart_from: table_file), read_file(table_path))
    expect new_folder.0 != old_folder.0 and new_folder.1 != old_folder.1
    expect after_failure == new_folder or (after_failure == old_folder and not is_done)
  })
}

test "whatever fails as a lead-in is shortened or dropped, none of its samples is lost"
    with scenarios {
  set_time_limit(120s)
  later = each("", "--lead-in 20us")
  after_first_run(() => {
    write_file("in/w.log", "60,a\n80,b\n")
    expect cut(just_w, "--lead-in 60us") == t_is_cut
    old_folder = files_of("t")
    remove_file("in/w.log")
    io.sync_tree("in")
    is_done = simulate(() => cut(just_w, later).exit_code == 0)
    power_loss()
    after_failure = files_of("t")

    expect cut(just_w, later).exit_code == 0 and files_of("t") != old_folder
    expect after_failure == files_of("t") or (after_failure == old_folder and not is_done)
    expect cut(just_w, "--lead-in 60us") == t_is_cut and files_of("t") == old_folder
  })
}

test "whatever fails, OUT remembers the markers that it has used, and refuses no restart"
    with scenarios {
  after_first_run(() => {
    corrected = "{one_trial}b stop t 160\n"
    write_file("in/markers.txt", corrected)
    io.sync_tree("in")
    is_done = simulate(() => cut(just_w).exit_code == 0)
    power_loss()
    if is_done or read_file("out/trials/t/w.csv") != first_rows {
      expect cut(just_w, files: [("markers.txt", one_trial)]).stderr == markers_refusal
    }

    expect cut(just_w, files: [("markers.txt", corrected)]).exit_code == 0
  })
}

test "whatever fails, a trial that good lines have withdrawn stays so without their log"
    with scenarios {
  after_first_run(() => {
    append("w.log", "190,a\n")
    io.sync_tree("in")
    is_done = simulate(() => cut(just_w).exit_code == 3)
    power_loss()
    if not is_done { expect cut(just_w).exit_code == 3 }
    expect cut(just_w, files: [("w.log", "")]) == printed(t_lags, exit_code: 3)
  })
}
