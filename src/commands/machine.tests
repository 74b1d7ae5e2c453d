// Helpers for the tests that run the real main: what a command gives, and what's on the disk.
import file_details
import io
import system
import server/scenarios { CommandResult, main_host, read_file_bytes, run_command }

pub const nothing_found = CommandResult { exit_code: 1 }

pub fn printing(lines: [Str]) -> CommandResult { CommandResult { stdout: "{lines.join("\n")}\n" } }

pub fn refusal(message: Str) -> CommandResult {
  CommandResult { exit_code: 2, stderr: "mailsearch: {message}\n" }
}

pub fn expect_refusal(command: Str, message: Str) {
  before = whole_disk()
  expect run_command(command) == refusal(message)
  expect whole_disk() == before
}

pub fn paths_in(result: CommandResult) -> List<Text> {
  result.stdout.lines().map(line => copy line.cut('\t').0)
}

// Returns the name of everything on the machine, with the contents of each file.
pub fn whole_disk() -> List<(Text, List<u8>?)> {
  names = main_host().run_function(() => {
    (io.walk(".", _ => true) catch e { panic("{e}") }).map(entry => copy entry.name)
  })

  names.map(name => (copy name, read_file_bytes(name)))
}

// Returns the name of everything below the folder, with where each link leads.
pub fn listing(folder: Str) -> List<Text> {
  main_host().run_function(() => {
    io.walk(system.any_path(folder), _ => true).map(entry => {
      if entry.stat.kind is not :link { return copy entry.name }
      "{entry.name} -> {system.decode_file_name(file_details.link_target(entry.path))}"
    }) catch e {
      panic("{e}")
    }
  })
}

pub fn make_folder(name: Str) {
  main_host().run_function(() => io.make_folders(system.any_path(name)) catch e { panic("{e}") })
}

pub fn make_link(name: Str, target: Str) {
  main_host().run_function(() => {
    file_details.make_symlink(system.any_path(target), system.any_path(name)) catch e {
      panic("{e}")
    }
  })
}

pub fn rename(from: Str, to: Str) {
  main_host().run_function(() => {
    io.rename(system.any_path(from), system.any_path(to)) catch e { panic("{e}") }
  })
}
