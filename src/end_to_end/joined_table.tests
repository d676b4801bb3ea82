// The table that --join adds to each trial.
import io
import server/scenarios { read_file, remove_file, run_command, wait, write_file }
import ../main { on_machine }
import ./helpers {
  append, cut, expect_after, files_of, just_w, limbs, log, make_a_spare, note_of, printed,
  start_watching, t_is_cut, t_is_unchanged, table_file, table_path, w_and_h, with_two_rates,
  with_two_trials,
}

const full_table = """
  time,h.time,h.1,w.time,w.1,w.2
  100,149,60,104,1,2
  120,149,60,116,3,4
  140,149,60,124,5,6
  180,,,195,7,

  """

test "--join adds a table and changes no other file, even if the logs are gone" with scenarios {
  with_two_rates(() => {
    expect cut(w_and_h) == t_is_cut and read_file(table_path) is none
    original = files_of("t", apart_from: table_file)
    if each(false, true) {
      for name in ["w", "h"] { remove_file("in/{name}.log") }
    }

    expect cut(w_and_h, "--join 20us") == t_is_cut
    expect read_file(table_path) == full_table and files_of("t", apart_from: table_file) == original
    expect cut(w_and_h, "--join 20us") == t_is_unchanged

    // Both of these have just the row for the start.
    expect cut(w_and_h, "--join 50us") == t_is_cut
    expect cut(w_and_h, "--join 99999999h") == t_is_unchanged

    expect cut(w_and_h) == t_is_cut
    expect read_file(table_path) is none and files_of("t", apart_from: table_file) == original
  })
}

test "a new table leaves the spares as they are, even once a log has them again" with scenarios {
  with_two_trials(() => {
    make_a_spare()
    spare = read_file("out/trials/run/ankle.spare")
    if each(false, true) { write_file("in/ankle.log.1", log(50, 50)) }
    for option in ["--join 5us", ""] {
      expect cut(limbs, option) == printed("walk: cut, complete\nrun: cut, complete\n")
      expect read_file("out/trials/run/ankle.spare") == spare
    }
  })
}

test "the table has named columns, leaves a gap empty, and follows the options" with scenarios {
  joined = "--max-gap h=60us --join 20us --columns w=x,y"
  named = full_table.replace("w.1,w.2", "w.x,w.y")
  with_two_rates(() => {
    expect cut(w_and_h, "--max-gap 25us {joined}") == printed("t: cut, incomplete\n")
    expect read_file(table_path) == """
      time,h.time,h.1,w.time,w.x,w.y
      100,149,60,104,1,2
      120,149,60,116,3,4
      140,149,60,,,
      180,,,195,7,

      """

    write_file("in/w.log", "220,8,8\n")
    write_file("in/h.log", "1270,62\n")
    reordered = "--columns w=x,y --join 20us --max-gap h=60us --max-gap w=25us --max-gap 25us"
    expect run_command("in out {reordered} --sensor h --sensor w --once")
      == printed("t: unchanged, incomplete\n")
    expect cut(w_and_h, "--max-gap 26us {joined}") == t_is_cut and read_file(table_path) == named
    write_file(table_path, "edited\n")
    expect cut(w_and_h, "--max-gap 26us {joined}") == t_is_cut and read_file(table_path) == named
    expect cut(w_and_h, "--max-gap 26us --max-gap h=60us") == t_is_cut
      and read_file(table_path) is none
  })
}

test "values past the named ones are numbered, and named columns need no samples" with scenarios {
  with_two_rates(() => {
    append("markers.txt", "x absent y 0\ny absent z 0\n")
    _ = cut(w_and_h, "--sensor y --sensor z --join 1s --columns w=x --columns z=a,A,Time,b-_1")
    expect read_file(table_path) == """
      time,h.time,h.1,w.time,w.x,w.2,y.time,z.time,z.a,z.A,z.Time,z.b-_1
      100,149,60,104,1,2,,,,,,

      """
  })
}

type TableEdit = overwrite | change_byte | add_row | cut_short | remove | make_folder

test "an edited or missing table is made again, and isn't damage" with scenarios {
  with_two_rates(() => {
    _ = cut(w_and_h, "--join 20us")
    remove_file(table_path)
    match each(TableEdit.all) {
      :overwrite => write_file(table_path, "edited\n")
      :change_byte => write_file(table_path, full_table.replace("7", "8"))
      :add_row => write_file(table_path, "{full_table}200,,,,,\n")
      :cut_short => write_file(table_path, full_table.trim_end())
      :remove => {}
      :make_folder => write_file("{table_path}/inside", "")
    }

    expect cut(w_and_h, "--join 20us") == t_is_cut
    expect read_file(table_path) == full_table and not io.exists("out/damaged")
  })
}

test "a step has to be a positive whole number of microseconds" with scenarios {
  step = each("0s", "-1ms", "1.5us", "999ns", "20", "soon", "", "9999999999h")
  with_two_rates(() => {
    expect cut(w_and_h, "--join={step}").exit_code == 2 and not io.exists("out")
  })
}

test "bad columns are refused before OUT is made" with scenarios {
  malformed = ["w", "w=", "=x", "w=x,", "w=x,y,x", "w=time", "w=1", "w=_x", "w=x.y", "w=x=y", "w=é"]
  (columns, complaint) = each(
    ("w=x", "--columns needs --join"),
    ("heart=x --join 1s", "--columns is given for heart, which no --sensor names"),
    ("w=x --columns w=x --join 1s", "--columns is given twice for w"),
    ("w={"x".repeat(101)} --join 1s", "--columns has to be like"),
    ("{each(malformed)} --join 1s", "--columns has to be like"),
  )

  with_two_rates(() => {
    result = cut(w_and_h, "--columns {columns}")
    expect result.exit_code == 2 and result.stderr.contains(complaint) and not io.exists("out")
  })
}

test "a table with too many cells fails its trial, and no other" with scenarios {
  on_machine(() => {
    write_file("in/markers.txt", "c clock w 0 0\na start t 100\nb stop t 900000000000000000\n")
    write_file("in/w.log", "0,a\n50,b\n100,c\n")
    expect cut(just_w, "--join 20us") == printed("t: waiting for w to pass its end\n", exit_code: 3)
    append("markers.txt", "x absent w 1000\ne start u 0\nf stop u 100\n")
    result = cut(just_w, "--join 20us")
    expect result.exit_code == 1 and result.stdout == "u: cut, complete\n"
    expect result.stderr.starts_with("trialcut: t: can't be cut")
      and result.stderr.contains("cells")
  })
}

test "a trial whose table grows too large keeps its old folder" with scenarios {
  with_two_rates(() => {
    _ = cut(w_and_h, "--join 20us")
    original = files_of("t", apart_from: table_file)
    append("markers.txt", "a start t -999999999999999999\n")
    expect cut(w_and_h, "--join 1us").exit_code == 1
    expect read_file(table_path) == full_table and files_of("t", apart_from: table_file) == original
  })
}

test "the watcher reports too many cells once, and waits for the trial to change" with scenarios {
  with_two_rates(() => {
    watcher = start_watching(w_and_h, "--join 20us")
    expect_after(watcher, t_is_cut.stdout, () => wait(1s))
    note = note_of("t") else panic("it was just cut")
    expect_after(watcher, "", () => append("markers.txt", "a start t -9000000000\n"))

    // It would notice this if it read the trial.
    write_file("out/trials/t/note.json", "edited")
    expect_after(watcher, "", () => wait(10s))
    write_file("out/trials/t/note.json", note)
    expect_after(watcher, t_is_unchanged.stdout, () => append("markers.txt", "a start t 100\n"))
    expect watcher.stderr().lines().size == 1 and watcher.stderr().contains("cells")
  })
}
