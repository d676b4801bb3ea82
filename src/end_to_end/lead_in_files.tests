// The files that --lead-in adds to each trial.
import io
import server/scenarios { read_file, remove_file, write_file }
import ../main { on_machine }
import ./helpers {
  after_first_run, append, both_are_cut, cut, files_of, just_t_is_cut, just_w, lead_in_of,
  neither_is_cut, note_of, one_trial, printed, resting_rows, t_is_cut, table_path, w_and_h,
  with_back_to_back, with_only_saved_lead_ins,
}

test "a lead-in follows late samples and clock markers, and goes with its option" with scenarios {
  with_back_to_back(() => {
    expect cut(just_w, "--lead-in 60us") == printed(both_are_cut)
    expect lead_in_of("t") == resting_rows and lead_in_of("u") == "180,1180,d\n"
    expect note_of("t") is some(note) and note.contains(`"lead_in": 60,`)

    write_file("in/w.log.2", "1039,y\n")
    expect cut(just_w, "--lead-in 60us") == printed(neither_is_cut)
    write_file("in/w.log.1", "1040,z\n")
    expect cut(just_w, "--lead-in 60us") == printed(just_t_is_cut)
    expect lead_in_of("t") == "40,1040,z\n{resting_rows}"

    append("markers.txt", "k clock w 0 900\n")
    expect cut(just_w, "--lead-in 60us") == printed(just_t_is_cut)
    expect lead_in_of("t") == "69,1039,y\n70,1040,z\n80,1060,a\n90,1080,b\n"

    expect cut(just_w) == printed(both_are_cut)
    for trial in ["t", "u"] {
      expect io.list_names("out/trials/{trial}") == ["note.json", "w.csv"]
    }
  })
}

test "a long, silent lead-in is empty, and adds no gap and no row to the table" with scenarios {
  on_machine(() => {
    write_file("in/markers.txt", one_trial)
    write_file("in/w.log", "100,a\n150,b\n200,c\n")
    expect cut(just_w, "--max-gap 50us --lead-in 1h --join 50us") == t_is_cut
      and lead_in_of("t") == ""
    expect read_file(table_path) == "time,w.time,w.1\n100,100,a\n150,150,b\n"
  })
}

test "clock markers that disagree around a lead-in hold up its trial" with scenarios {
  with_back_to_back(() => {
    append("markers.txt", "k clock w 0 2000\n")
    stdout = "t: waiting for the clock markers for w to agree\nu: cut, complete\n"
    expect cut(just_w, "--lead-in 60us") == printed(stdout, exit_code: 3)
  })
}

test "a lead-in has to be a positive whole number of microseconds" with scenarios {
  length = each("0s", "-1ms", "1.5us", "999ns", "20", "w=1s", "", "9999999999h", "0s --lead-in 1s")
  with_back_to_back(() => {
    result = cut(just_w, "--lead-in={length}")
    expect result.exit_code == 2 and result.stdout == "" and result.stderr.contains("lead-in")
    expect not io.exists("out")
  })
}

test "the last --lead-in counts, and a new length rebuilds even with the same samples"
    with scenarios {
  with_back_to_back(() => {
    _ = cut(just_w, "--lead-in 60us")
    expect cut(just_w, "--lead-in 1s --lead-in 0.06ms") == printed(neither_is_cut)
    expect cut(just_w, "--lead-in 60us --lead-in 61us") == printed(both_are_cut)
  })
}

test "the longest lead-in is exact, even before the earliest time of a marker" with scenarios {
  (earliest, length) = (-999_999_999_999_999_999, 1 << 60)
  on_machine(() => {
    write_file("in/markers.txt", "a start t {earliest}\nb stop t 0\nx absent w 0\n")
    append("markers.txt", "c clock w {earliest} {-earliest}\n")
    first = -earliest - length
    write_file("in/w.log", "{first - 1},a\n{first},b\n")
    expect cut(just_w, "--lead-in {length}us") == printed("t: cut, incomplete\n")
    expect lead_in_of("t") == "{earliest - length},{first},b\n"
    expect note_of("t") is some(note) and note.contains("\"lead_in\": {length},")
    expect cut(just_w, "--lead-in {length}us") == printed("t: unchanged, incomplete\n")
  })
}

test "deleting the logs changes no lead-in, and a shorter or dropped one leaves spares"
    with scenarios {
  with_only_saved_lead_ins(() => {
    original = files_of("t")
    expect cut(just_w, "--lead-in 60us") == printed(neither_is_cut)
    expect cut(just_w, each("", "--lead-in 20us")) == printed(both_are_cut)
    expect read_file("out/trials/t/w.spare") is some(spares) and spares.contains("\n1060,a\n")
    expect cut(just_w, "--lead-in 60us") == printed(both_are_cut) and files_of("t") == original
  })
}

test "with the logs gone, a corrected start moves samples to and from the lead-in" with scenarios {
  with_only_saved_lead_ins(() => {
    append("markers.txt", "a start t 80\n")
    expect cut(just_w, "--lead-in 60us") == printed(just_t_is_cut)
      and lead_in_of("t") == "60,1060,a\n"
    expect read_file("out/trials/t/w.csv") == "80,1080,b\n100,1100,c\n180,1180,d\n"
    append("markers.txt", "a start t 101\n")
    expect cut(just_w, "--lead-in 60us") == printed(just_t_is_cut)
    expect lead_in_of("t") == "{resting_rows}100,1100,c\n"
  })
}

test "a trial whose lead-in is edited or missing is set aside" with scenarios {
  with_back_to_back(() => {
    _ = cut(just_w, "--lead-in 60us")
    remove_file("out/trials/t/w.lead-in.csv")
    if each(false, true) {
      write_file("out/trials/t/w.lead-in.csv", "70,1070,invented\n")
    }

    result = cut(just_w, "--lead-in 60us")
    expect result.stdout == just_t_is_cut and result.stderr.contains("moved to damaged/t.1")
    expect lead_in_of("t") == resting_rows
  })
}

test "a lead-in's samples aren't dropped for want of their sensor's name or clock" with scenarios {
  after_first_run(() => {
    append("markers.txt", "d clock h 0 0\nx absent h 0\n")
    write_file("in/h.log", "90,only\n")
    expect cut(w_and_h, "--lead-in 60us") == printed("t: cut, incomplete\n")
    remove_file("in/h.log")
    option = each("", "--lead-in 60us")
    refused = cut(just_w, option)
    expect refused.exit_code == 1 and refused.stderr.contains("h, which no --sensor names")
    append("markers.txt", "d retract\n")
    expect cut(w_and_h, option).stdout
      == "t: moved to outdated/\nt: waiting for a clock marker for h\n"
    expect read_file("out/outdated/t/h.lead-in.csv") == "90,90,only\n"
  })
}
