// Rotating a log loses no sample.
import io
import sim
import server/scenarios { read_file, write_file }
import ../main { on_machine }
import ./helpers {
  append, both_are_cut, cut, just_w, limbs, log, neighbor_options, neighbors, note_of, printed,
  with_two_trials,
}

test "a rotated log needs no \"log\" in its name, and its date can have a time zone"
    with scenarios {
  on_machine(() => {
    write_file("in/markers.txt", neighbors)
    write_file("in/w.1", log(20, 130))
    write_file("in/w.20270107", log(140, 180))
    write_file("in/w.log.2027-01-07T10:00:00+01:00", log(190, 240))
    write_file("in/w.log", log(250, 300))
    expect cut(just_w, neighbor_options) == printed(both_are_cut)
  })
}

type Rotation = renamed | copied | reopened_late

// The sensor writes 1060 to its old log, and 1070 to a new one.
fn rotate_wrist(how: Rotation) {
  append(if how is :reopened_late { "wrist.1.log" } else { "wrist.log" }, log(1060, 1060))
  match how {
    :renamed => {
      io.rename("in/wrist.log.1", "in/wrist.log.2")
      io.rename("in/wrist.log", "in/wrist.log.1")
    }
    :copied => {
      io.copy_file("in/wrist.log", "in/wrist.log.2")
      io.open_to_write("in/wrist.log").resize(0)
    }
    :reopened_late => {}
  }

  append("wrist.log", log(1070, 1070))
}

test "a rotation between any two file operations shortens no trial" with scenarios {
  set_time_limit(120s)
  (how, operation) = (each(Rotation.all), each(1..=230))
  with_two_trials(() => {
    write_file("in/wrist.log.1", log(1000, 1020))
    if how is :reopened_late {
      write_file("in/wrist.1.log", log(1030, 1050))
      write_file("in/wrist.log", "# a new log\n")
    } else {
      write_file("in/wrist.log", log(1030, 1050))
    }

    (result, rotation) = sim.pause_at_file_operation(
      operation,
      1m,
      () => cut(limbs),
      _ => {
        rotate_wrist(how) catch e { panic("can't rotate: {e}") }
      },
    )

    if operation == 230 { expect rotation is none }  // So no operation was left out.
    expect result.stderr == ""
    expect read_file("out/trials/walk/wrist.csv") == "10,1010,v\n30,1030,v\n"
    if result.exit_code == 0 {
      expect read_file("out/trials/run/wrist.csv") == "50,1050,v\n60,1060,v\n"
    } else {
      expect result.exit_code == 3 and note_of("run") is none
    }
  })
}
