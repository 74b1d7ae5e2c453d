// `search --links`, while its folder is changed, another search runs, or the machine fails.
import io
import sim
import system
import server/scenarios { CommandResult, main_host, power_loss, read_file, run_command, write_file }
import ./linking { freight_links, holds_mail, maildir_of, path_d, search_into, with_mail_to_link }
import ./machine { listing, make_folder, make_link, refusal, rename, whole_disk }

const most_operations = 260

data Finished { result: CommandResult, time: MonotonicTime }

fn search_for(word: Str) -> Finished {
  Finished { result: run_command("search --links found {word}"), time: Clock.monotonic() }
}

// Searches for freight, and calls `meanwhile` just before one of the search's file operations. The
// test runs once for each of those, and the outcome is none if the search has ended by then.
fn search_around<T: Copy + Owned>(
  max_pause: Duration = 1m,
  meanwhile: concurrent fn() -> T,
) -> (Finished, T?) {
  operation = each(1..=most_operations)
  (search, outcome) =
    sim.pause_at_file_operation(operation, max_pause, () => search_for("freight"), _ => meanwhile())
  if operation == most_operations { expect outcome is none }  // So no operation was left out.
  (search, outcome)
}

const only_copy = "From: me@ex.org\n\nMy only copy."

// Leaves a link in cur and one in new, and a folder that holds one and a folder that's empty.
fn leave_things_to_clear() {
  _ = search_into("found", "invoice")
  make_folder("found/cur/box")
  make_folder("found/cur/empty")
  for name in ["new/old", "cur/box/old"] { make_link("found/{name}", "Mail/new/300.c") }
}

// Gives a new file this name, as an editor does, and returns whether something else had it.
fn save_as(name: Str) -> Bool {
  was_taken = listing(".").any(entry => entry.cut_text(" -> ").0 == name)
  make_folder(name.cut_last('/').0)
  write_file("draft", only_copy)
  main_host().run_function(() => {
    _ = io.remove_folder_if_empty(system.any_path(name)) catch e { panic("{e}") }
  })

  rename("draft", name)
  was_taken
}

// Returns the name of each file that `save_as` wrote.
fn saved_files() -> List<Text> {
  whole_disk()
    .filter(((_, bytes)) => bytes is some(held) and held == only_copy.bytes)
    .map(((name, _)) => copy name)
}

test "a link that's renamed during a search is still cleared out" with scenarios {
  with_mail_to_link(() => {
    _ = search_into("found", "invoice")
    (search, _) = search_around(() => main_host().run_function(() => {
      io.rename("found/cur/1.400.d:2,F", "found/cur/1.400.d:2,FS") catch e {
        if e.reason is not :missing { panic("{e}") }
      }
    }))

    expect search.result.exit_code == 0 and listing("found") == freight_links()
  })
}

test "a file that arrives during a search is kept, whenever it comes and whatever its name"
    with scenarios {
  set_time_limit(120s)
  with_mail_to_link(() => {
    leave_things_to_clear()
    name = each("cur/1.400.d:2,F", "new/old", "cur/box/old", "cur/empty", "cur/3.300.c", "new/9")
    path = "found/{name}"
    (Finished { result, .. }, saved) = search_around(() => save_as(path))
    took_a_place = saved else return
    expect read_file(path) == only_copy and listing("found/tmp").is_empty()
    if result.exit_code == 0 {
      // It came too late to be met, so it can't have had the name of anything that was to go.
      expect not took_a_place or name == "cur/3.300.c"
      expect result == run_command("search freight")
    } else {
      expect result.exit_code == 2 and result.stdout == "" and result.stderr.contains(path)
    }
  })
}

type Fault = failed_call | power_loss

test "a file that arrives keeps its name if a call then fails, and isn't lost if the power does"
    with scenarios {
  set_time_limit(120s)
  with_mail_to_link(() => {
    _ = search_into("found", "invoice")
    path = "found/cur/1.400.d:2,F"
    (_, fault) = search_around(() => {
      if not save_as(path) { return none }
      (fault, steps) = (each(Fault.all), each(0..16))
      main_host().edit_disk(disk => match fault {
        :failed_call => disk.failing_calls = [steps]
        :power_loss => disk.power_loss_after = steps
      })

      some(fault)
    })

    some(some(kind)) = fault else return
    main_host().edit_disk(disk => {
      disk.failing_calls = []
      disk.power_loss_after = -1
    })

    // If the power fails during a move, the file may be left with either name, or with both.
    if kind is :power_loss { power_loss() } else { expect saved_files() == [path] }
    left = saved_files()
    expect run_command("search --links found freight") == refusal(holds_mail(left[0]))
    expect saved_files() == left
  })
}

test "searches into one folder take turns, and it's left with the last one's links" with scenarios {
  with_mail_to_link(() => {
    if each(false, true) { _ = search_into("found", "--from bob freight") }
    (first, some(second)) = search_around(max_pause: 2s, () => search_for("invoice")) else return
    expect first.result == run_command("search freight")
    expect second.result == run_command("search invoice")
    expect listing("found")
      == if first.time > second.time {
        freight_links()
      } else {
        maildir_of(["1.400.d:2,F -> {path_d}"])
      }
  })
}

test "whatever fails, mail is kept, and a line is only printed once its links are there"
    with scenarios {
  with_mail_to_link(() => {
    _ = search_into("found", "invoice")
    rename("found/cur/1.400.d:2,F", "found/new/1.400.d")
    mail = whole_disk().filter(((name, _)) => name.starts_with("Mail"))
    result = simulate(() => run_command("search --links found freight"))
    power_loss()
    expect whole_disk().filter(((name, _)) => name.starts_with("Mail")) == mail
    if result.exit_code == 0 {
      expect result == run_command("search freight")
    } else {
      // The first two are for SIGKILL and SIGTERM.
      expect result.exit_code is 137 | 143 or (result.exit_code == 2 and result.stderr != "")
    }

    if result.stdout != "" { expect listing("found") == freight_links() }

    expect search_into("found", "freight").exit_code == 0
    power_loss()
    expect listing("found") == freight_links()
  })
}
