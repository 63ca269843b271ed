// Runs main on a fake disk, with the real Python reader. The tests that do so are in tests/, which
// has a file for each subject.
import system { FakeDisk, FakeEnv, FakeLog, FakeStdout }
import ./tests/inputs

// `messages` are the lines on standard error.
pub data Ran { exit_code: u8, output: Text, messages: List<Text> }

// Runs the command on files that have these entries.
pub fn run_command(tip_entries: Str, farmer_entries: Str, options: Str) -> Ran {
  run_on_files(inputs.object(tip_entries), inputs.object(farmer_entries), options)
}

pub fn run_on_files(tips_file: Str, farmers_file: Str, options: Str) -> Ran {
  with Env = FakeEnv.new(),
      Fs, Disk = FakeDisk.new(),
      Log = FakeLog.new(),
      Stdout, Console = FakeStdout.new() {
    Fs.files["tips"] = copy tips_file.bytes
    Fs.files["farmers"] = copy farmers_file.bytes
    Env.arguments = "{options} tips farmers".words().map(word => "{word}")
    exit_code = main()
    Ran { exit_code, output: Stdout.out.utf8() else panic("it's text"), messages: Log.lines }
  }
}
