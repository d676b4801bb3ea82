// OUT remembers where each sensor was last seen.
import file_details
import io
import json
import server/scenarios { read_file, remove_file, wait, write_file }
import ./helpers {
  after_first_run, after_neighbors, append, both_are_cut, cut, expect_after, expect_once, first_run,
  just_t_is_cut, just_w, neighbor_options, output_state, printed, t_is_cut, t_is_unchanged, t_lags,
  watch_two_trials, with_two_trials,
}

fn sample_count(trial: Str) -> Int? { read_file("out/trials/{trial}/w.csv")?.lines().size }

test "with its logs gone, a sensor is where it was last seen" with scenarios {
  after_neighbors(() => {
    append("markers.txt", "b stop t 150\n")
    expect cut(just_w, neighbor_options) == printed(just_t_is_cut)
    append("markers.txt", "b stop t 200\n")
    if each(false, true) {
      expect cut(just_w, neighbor_options) == printed(just_t_is_cut)
    }

    append("markers.txt", "k clock w 300 303\n")
    expect cut(just_w, neighbor_options) == printed(both_are_cut)
    expect sample_count("t") == 9 and sample_count("u") == 8

    append("markers.txt", "e stop u 298\n")  // That's 301 on w's clock.
    expect cut(just_w, neighbor_options).stdout.ends_with("u: waiting for w to pass its end\n")
  })
}

test "good lines are remembered even while another log can't be read" with scenarios {
  with_two_trials(() => {
    watcher = watch_two_trials()
    write_file("in/wrist.log.1", "")
    file_details.set_metadata(io.Folder.open_to_edit("in"), "wrist.log.1", mode: 0o200)
    expect_after(watcher, "", () => append("ankle.log", "65,v\n"))
    expect_after(watcher, "", () => io.remove("in/ankle.log"))
    withdrawn = "run: moved to outdated/\nrun: waiting for ankle to pass its end\n"
    expect_after(watcher, withdrawn, () => io.remove("in/wrist.log.1"))
  })
}

test "a watcher writes nothing while no sensor moves" with scenarios {
  with_two_trials(() => {
    _watcher = watch_two_trials()
    before = output_state()
    io.rename("in/ankle.log", "in/ankle.log.1")
    wait(10s)
    expect output_state() == before
  })
}

test "while last-seen.json can't be saved, good lines still withdraw a trial" with scenarios {
  with_two_trials(() => {
    watcher = watch_two_trials()
    file_details.set_metadata(io.Folder.open_to_edit("out"), "last-seen.json", mode: 0o400)
    lags = "run: waiting for ankle to pass its end\n"
    expect_after(watcher, "run: moved to outdated/\n{lags}", () => append("ankle.log", "65,v\n"))
    expect watcher.stderr().contains("last-seen.json")
    expect_after(watcher, "", () => io.remove("in/ankle.log"))
    file_details.set_metadata(io.Folder.open_to_edit("out"), "last-seen.json", mode: 0o600)
    wait(3s)
    watcher.signal(:kill)
    _ = watcher.wait_for_exit(1s)
    expect_once(3, "walk: unchanged, complete\n{lags}")
  })
}

test "a damaged last-seen.json is reported, and made again" with scenarios {
  after_first_run(() => {
    saved = read_file("out/last-seen.json")
    write_file("out/last-seen.json", "edited")
    result = cut(just_w)
    expect result.exit_code == 0 and result.stderr.contains("last-seen.json is damaged")
    expect read_file("out/last-seen.json") == saved
  })
}

test "an OUT that remembers no places still takes late samples, and sees a garbled time"
    with scenarios {
  after_first_run(() => {
    remove_file("out/last-seen.json")
    if each(false, true) {
      expect cut(just_w, files: [("w.log", ""), ("w.log.1", "150,late\n")]) == t_is_cut
      expect cut(just_w) == t_is_unchanged
    } else {
      expect cut(just_w, files: [("w.log", ""), ("w.log.1", "{first_run}190,a\n")]).stdout
        .ends_with(t_lags)
    }
  })
}

test "last-seen.json keeps the names that existing output folders have" with scenarios {
  after_first_run(() => {
    outline = `{"first":100,"previous":180,"last":200,"lines":6,"goes_back":false}`
    saved = `{"sensors":{"w":{"log":` + outline + `,"previous":180,"overtaken":[],"is_sure":true}}}`
    expect read_file("out/last-seen.json") == json.pretty(saved) + "\n"
  })
}
