// What the tests in this folder share: ways to run the program and read its output, and then the
// sessions that they start from.
import io
import server/scenarios {
  CommandResult, HostProcess, read_file, remove_file, run_command, start_command, wait, write_file,
}
import ../main { on_machine }

// The options that name each session's sensors.
pub const limbs = "--sensor wrist --sensor ankle --max-gap 10us"
pub const just_w = "--sensor w"
pub const w_and_h = "--sensor w --sensor h"

// Writes these files in the session's folder, and runs once.
pub fn cut(sensors: Str, options: Str = "", files: [(Str, Str)] = []) -> CommandResult {
  for (name, contents) in files { write_file("in/{name}", contents) }
  run_command("in out {sensors} --once {options}")
}

pub fn expect_once(exit_code: Int, stdout: Str, stderr: Str = "") {
  expect cut(limbs) == CommandResult { exit_code, stdout, stderr }
}

pub fn printed(stdout: Str, exit_code: Int = 0) -> CommandResult {
  CommandResult { exit_code, stdout }
}

pub fn without_warnings(result: CommandResult) -> CommandResult {
  CommandResult { ..result, stderr: "" }
}

pub fn start_watching(sensors: Str, options: Str = "") -> HostProcess {
  start_command("in out {sensors} {options}")
}

// Expects the watcher to print just this within half a second of the change, which is before its
// next poll.
pub fn expect_after(watcher: HostProcess, printed: Str, change: fn() fails io.Error) {
  before = watcher.stdout()
  change()
  wait(500ms)
  expect watcher.stdout() == before + printed
}

// A log with a sample every 10, from one time through another.
pub fn log(from: Int, through: Int) -> Text {
  var lines = ""
  for time in from..=through by 10 { lines.add("{time},v\n") }
  lines
}

pub fn append(name: Str, lines: Str) {
  io.open_to_write("in/{name}").add(lines) catch e { panic("can't add to {name}: {e}") }
}

pub fn note_of(trial: Str) -> Text? { read_file("out/trials/{trial}/note.json") }

// The files in the trial's folder, by name. It's empty if there's no folder.
pub fn files_of(trial: Str, apart_from: Str = "") -> Map<Text, Text> {
  if not io.exists("out/trials/{trial}") { return Map() }
  names = io.list_names("out/trials/{trial}").filter(name => name != apart_from)
  Map.of(names, name => (name, io.read_text("out/trials/{trial}/{name}")))
}

pub fn output_state() -> List<(Text, io.Stat, List<u8>)> {
  out = io.Folder.open_to_read("out")
  out.walk("", _ => true).map(entry => {
    contents: List<u8> = if entry.stat.kind is :file { out.read(entry.name) } else { [] }
    (entry.name, entry.stat, contents)
  })
}

pub const t_is_cut = CommandResult { exit_code: 0, stdout: "t: cut, complete\n" }
pub const t_is_unchanged = CommandResult { exit_code: 0, stdout: "t: unchanged, complete\n" }
pub const t_lags = "t: waiting for w to pass its end\n"
pub const t_clashes = "t: waiting for the samples from w to agree\n"
pub const both_are_cut = "t: cut, complete\nu: cut, complete\n"
pub const just_t_is_cut = "t: cut, complete\nu: unchanged, complete\n"
pub const neither_is_cut = "t: unchanged, complete\nu: unchanged, complete\n"
pub const markers_refusal = "trialcut: markers.txt is missing, or no longer begins with the lines that were read from it. Use a new OUT or, if the edit was meant, remove out/session.txt and run again\n"

// The ankle's clock is the game's, and the wrist's is 1000 ahead.
pub const two_trials = """
  c1 clock ankle 0 0
  c2 clock wrist 0 1000
  m1 start walk 10
  m2 pause walk 20
  m3 resume walk 30
  m4 stop walk 40
  m5 start run 50
  m6 stop run 70

  """

pub fn with_two_trials(scene: fn()) {
  on_machine(() => {
    write_file("in/markers.txt", two_trials)
    write_file("in/ankle.log", log(0, 70))
    write_file("in/wrist.log", log(1000, 1070))
    scene()
  })
}

pub fn watch_two_trials() -> HostProcess {
  watcher = start_watching(limbs)
  wait(1s)
  expect watcher.stdout() == "walk: cut, complete\nrun: cut, complete\n"
  watcher
}

pub fn delete_logs() {
  for name in ["ankle", "wrist"] { remove_file("in/{name}.log") }
}

// Leaves the run with no samples. The ankle's at 50 is the only one that no log has.
pub fn make_a_spare() {
  _ = cut(limbs)
  write_file("in/ankle.log", log(60, 70))
  append("markers.txt", "m7 pause run 50\n")
  expect_once(0, "walk: unchanged, complete\nrun: cut, complete\n")
}

// One trial, t, from one sensor, w.
pub const one_trial = "c clock w 0 0\na start t 100\nb stop t 200\n"
pub const first_run = "100,a\n120,a\n140,a\n160,a\n180,a\n200,a\n"
pub const first_rows = "100,100,a\n120,120,a\n140,140,a\n160,160,a\n180,180,a\n"

pub fn after_first_run(scene: fn()) {
  on_machine(() => {
    expect cut(just_w, files: [("markers.txt", one_trial), ("w.log", first_run)]) == t_is_cut
    expect read_file("out/trials/t/w.csv") == first_rows
    scene()
  })
}

pub const neighbors = "{one_trial}d start u 200\ne stop u 290\n"
pub const neighbor_options = "--max-gap 30us --lead-in 80us"

// Both trials are complete, and w has been seen to reach 300. Its logs are then gone.
pub fn after_neighbors(scene: fn()) {
  on_machine(() => {
    write_file("in/markers.txt", neighbors)
    write_file("in/w.log", log(20, 300))
    expect cut(just_w, neighbor_options) == printed(both_are_cut)
    write_file("in/w.log", "")
    scene()
  })
}

const two_rates: List<(Text, Text)> = [
  (
    "markers.txt",
    "c clock w 0 0\nd clock h 0 1000\na start t 100\nb stop t 200\np pause t 150\nr resume t 170\n",
  ),
  ("w.log", "98,0,0\n104,1,2\n116,3,4\n124,5,6\n169,9,9,9\n195,7\n200,8,8\n"),
  ("h.log", "1149,60\n1210,61\n"),
]

pub fn with_two_rates(scene: fn()) {
  on_machine(() => {
    for (name, contents) in two_rates { write_file("in/{name}", contents) }
    scene()
  })
}

pub const table_file = "t.joined.csv"
pub const table_path = "out/trials/t/{table_file}"

const back_to_back =
  "c clock w 100 1100\na start t 100\nb stop t 200\nd start u 200\ne stop u 300\n"

pub const resting_run = "1060,a\n1080,b\n1100,c\n1180,d\n1200,e\n1300,f\n"
pub const resting_rows = "60,1060,a\n80,1080,b\n"

pub fn with_back_to_back(scene: fn()) {
  on_machine(() => {
    write_file("in/markers.txt", back_to_back)
    write_file("in/w.log", resting_run)
    scene()
  })
}

pub fn with_only_saved_lead_ins(scene: fn()) {
  with_back_to_back(() => {
    expect cut(just_w, "--lead-in 60us") == printed(both_are_cut)
    remove_file("in/w.log")
    scene()
  })
}

pub fn lead_in_of(trial: Str) -> Text? { read_file("out/trials/{trial}/w.lead-in.csv") }
