// A trial's samples outlast their logs, as its own or as spares, and a damaged folder is set aside.
import io
import server/scenarios { read_file, write_file }
import ./helpers {
  append, cut, delete_logs, expect_once, files_of, limbs, log, make_a_spare, note_of, two_trials,
  with_two_trials,
}

test "deleting the logs changes no trial, and a correction still finds its samples" with scenarios {
  with_two_trials(() => {
    _ = cut(limbs)
    delete_logs()
    expect_once(0, "walk: unchanged, complete\nrun: unchanged, complete\n")

    // The trial goes by way of outdated/, and its new start is before the samples that are left.
    append("markers.txt", "m1 retract\n")
    expect cut(limbs).exit_code == 3 and note_of("walk") is none
    append("markers.txt", "m1 start walk -5\n")
    expect_once(0, "walk: cut, incomplete\nrun: unchanged, complete\n")
    expect read_file("out/trials/walk/wrist.csv") == "10,1010,v\n30,1030,v\n"
  })
}

test "late samples join those whose logs are gone" with scenarios {
  with_two_trials(() => {
    _ = cut(limbs)
    delete_logs()
    write_file("in/ankle.log.7", "55,late\n")
    expect_once(0, "walk: unchanged, complete\nrun: cut, complete\n")
    expect read_file("out/trials/run/ankle.csv") == "50,50,v\n55,55,late\n60,60,v\n"
  })
}

test "a resume that comes after its pause gets back the samples whose logs are gone"
    with scenarios {
  with_two_trials(() => {
    _ = cut(limbs)
    delete_logs()
    append("markers.txt", "m7 pause run 52\n")
    expect_once(0, "walk: unchanged, complete\nrun: cut, complete\n")
    expect read_file("out/trials/run/ankle.csv") == "50,50,v\n"
    append("markers.txt", "m8 resume run 58\n")
    expect_once(0, "walk: unchanged, complete\nrun: cut, complete\n")
    expect read_file("out/trials/run/ankle.csv") == "50,50,v\n60,60,v\n"
  })
}

test "with the logs gone, taking back any two mistakes restores the trials" with scenarios {
  set_time_limit(120s)
  mistakes = [
    "m1 start walk 35",
    "m4 stop walk 15",
    "m2 pause walk 5",
    "m3 retract",
    "m4 retract",
    "c1 clock ankle 0 15",
    "c1 clock ankle 0 -500",
    "c1 absent ankle 0",
  ]

  made = [each(mistakes), each(mistakes)]
  with_two_trials(() => {
    _ = cut(limbs)
    original = (files_of("walk"), files_of("run"))
    write_file("in/ankle.log", log(500, 500))
    write_file("in/wrist.log", log(1500, 1500))
    for lines in [made[0], made[1], two_trials] {
      append("markers.txt", "{lines}\n")
      expect cut(limbs).stderr == ""
    }

    expect (files_of("walk"), files_of("run")) == original
  })
}

test "a sample is kept as a spare if no log has it, until the trial takes it back" with scenarios {
  with_two_trials(() => {
    make_a_spare()
    expect read_file("out/trials/run/ankle.spare") == "# crc32 4147097760\n50,v\n"
    expect read_file("out/trials/run/wrist.spare") is none
    expect_once(0, "walk: unchanged, complete\nrun: unchanged, complete\n")
    refused = cut("--sensor wrist")
    expect refused.stderr.contains("run: can't be cut: it has samples from ankle")
    append("markers.txt", "m7 retract\n")
    expect_once(0, "walk: unchanged, complete\nrun: cut, complete\n")
    expect io.list_names("out/trials/run") == ["ankle.csv", "note.json", "wrist.csv"]
  })
}

test "a sensor's samples aren't dropped for want of its name or its clock" with scenarios {
  with_two_trials(() => {
    _ = cut(limbs)
    refused = cut("--sensor wrist")
    expect refused.exit_code == 1 and refused.stderr.contains("ankle, which no --sensor names")
    expect read_file("out/trials/walk/ankle.csv") == "10,10,v\n30,30,v\n"
    append("markers.txt", "c1 absent ankle 0\n")
    expect cut(limbs).stdout.contains("walk: waiting for a clock marker for ankle")
    expect read_file("out/outdated/walk/ankle.csv") == "10,10,v\n30,30,v\n"
  })
}

test "a sensor can be left out only of the trials that have none of its samples" with scenarios {
  with_two_trials(() => {
    write_file("in/ankle.log", "10,v\n70,v\n")
    _ = cut(limbs)
    result = cut("--sensor wrist", "--max-gap 10us")
    expect result.exit_code == 1 and result.stdout == "run: cut, complete\n"
    expect read_file("out/trials/walk/ankle.csv") == "10,10,v\n"
    expect read_file("out/trials/run/ankle.csv") is none
  })
}

test "a trial that someone has edited is set aside, and cut again from the logs" with scenarios {
  with_two_trials(() => {
    _ = cut(limbs)
    name = each("ankle.csv", "note.json")
    for number in 1..=2 {
      write_file("out/trials/run/{name}", "55,55,invented\n")
      moved =
        "trialcut: run: its files have been changed, so they were moved to damaged/run.{number}\n"
      expect_once(0, "walk: unchanged, complete\nrun: cut, complete\n", moved)
      expect read_file("out/trials/run/ankle.csv") == "50,50,v\n60,60,v\n"
      expect read_file("out/damaged/run.{number}/{name}") == "55,55,invented\n"
    }
  })
}

test "a trial whose spares have been edited is set aside" with scenarios {
  with_two_trials(() => {
    make_a_spare()
    io.append_lines("out/trials/run/ankle.spare", "55,invented\n")
    expect cut(limbs).stderr.contains("moved to damaged/run.1")
  })
}
