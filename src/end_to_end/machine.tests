// Runs the real command on a simulated machine, and reads back what it saved.
import io
import server/scenarios { CommandResult, main_host, read_file, run_command, write_file }
import ../main

// The machine's disk starts out empty.
pub fn on_machine(scene: fn()) { scenarios.run(main.main, autostart: false, scene: scene) }

pub fn weave_into_out(source: Str) -> CommandResult {
  write_file("next.weave", source)
  run_command("next.weave out --zoom 1")
}

pub fn expect_printed(source: Str, summary: Str) {
  on_machine(() => {
    expect weave_into_out(source) == CommandResult { stdout: summary }
  })
}

// The run has to give just these messages, and make no folder.
pub fn expect_mistakes(source: Str, messages: [Text]) {
  on_machine(() => {
    expect weave_into_out(source) == CommandResult { exit_code: 1, stderr: told(messages) }
    expect not io.exists("out")
  })
}

// What's on standard error after these messages.
pub fn told(messages: [Text]) -> Text { messages.map(message => "weave: {message}\n").join("") }

// The file that the instructions name in the first line under a strip's heading.
pub fn named_close_up(strip: Str) -> Text? {
  sheet = try read_file("out/instructions.txt")
  (_, rest) = sheet.cut_text("\nSTRIP {strip}\n  Its close-up is ")
  (try rest).lines()[0].strip_suffix(".")
}

// What each file in the folder out holds, under the name that the disk keeps.
pub fn files_in_out() -> Map<Text, List<u8>> {
  var files = Map<Text, List<u8>>()
  for path, contents in main_host().edit_disk(disk => disk.files) {
    if path.strip_prefix("out/") is some(name) { files[name] = contents }
  }

  files
}
