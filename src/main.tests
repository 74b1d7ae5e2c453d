// These tests run the real main on a simulated machine.
import sim
import server/scenarios {
  CommandResult, main_host, power_loss, read_file, remove_file, run_command, write_file,
}
import ./commands/machine {
  expect_refusal, listing, make_folder, make_link, nothing_found, paths_in, refusal, rename,
  whole_disk,
}
import ./commands/mailboxes { budget_line, reply_line, with_index, with_indexed, with_mail }

// Runs the scene on a machine that has these files. It's here since only this file can name `main`.
pub fn with_files(files: [(Str, [u8])], settings: [Str] = ["HOME=home"], scene: fn()) {
  scenarios.run(main, autostart: false, settings, files, scene)
}

test "a search prints paths, dates and senders, best match first" with scenarios {
  with_index(() => {
    expect run_command("search 'quarterly freight budget'") == CommandResult { stdout: budget_line }
    expect run_command("search invoice NEAR/4 overdue") == CommandResult { stdout: budget_line }
    expect run_command("search invoice NEAR/3 overdue") == CommandResult { exit_code: 1 }
    expect run_command("search plans") == CommandResult { stdout: reply_line + budget_line }
    expect run_command("search plans -n 1") == CommandResult { stdout: reply_line }
  })
}

test "a sender or a file's name can't forge a line of output" with scenarios {
  with_mail(() => {
    write_file("mail/new/a\nb", "From: =?utf-8?Q?x=0Ay=1B?= <e@f>\n\nodd")
    _ = run_command("update mail")
    expect run_command("search odd").stdout == "/here/mail/new/a?b\t-\tx\u{fffd}y\u{fffd} <e@f>\n"
  })
}

test "a mistyped folder is refused, and doesn't empty the index" with scenarios {
  with_index(() => {
    expect run_command("update mial") == refusal(`"mial": no such file or folder`)
    expect run_command("search freight").stdout == budget_line
  })
}

const is_for_mail = "is a cur or new folder, which is for mail, so give --index another"

test "the index isn't put among the mail" with scenarios {
  with_mail(() => {
    remove_file("mail/new/2")
    make_link("link", "mail/new")
    expect_refusal("--index mail/new update mail", "mail/new {is_for_mail}")
    expect_refusal("--index link watch mail", "link {is_for_mail}")
    expect_refusal("--index mail/sub/cur update mail", "mail/sub/cur {is_for_mail}")
    expect run_command("--index mail/.index update mail").exit_code == 0
  })
}

type Route = missing | missing_with_parent | empty | link | link_to_link | link_above | back_up

// Returns a path to a folder with this name, after making what's on the way.
fn Route.to(self, name: Str) -> Text {
  if self is not :missing | :missing_with_parent | :link_above { make_folder("mail/box/{name}") }
  if self is not :missing_with_parent { make_folder("mail/box/other") }
  make_link("link", if self is :link_above { "mail/box" } else { "mail/box/{name}" })
  make_link("second", "link")
  match self {
    :missing | :missing_with_parent | :empty => "mail/box/{name}"
    :link => "link"
    :link_to_link => "second"
    :link_above => "link/{name}"
    :back_up => "mail/box/other/../{name}"
  }
}

test "a folder is refused exactly if it's a cur or a new, however it's reached" with scenarios {
  with_mail(() => {
    name = each("cur", "new", "renew", "cur.d", "new/index")
    path = each(Route.all).to(name) + each("", "/", "/./")
    if name is "cur" | "new" {
      before = whole_disk()
      result = run_command("--index {path} update mail")
      expect result.exit_code == 2 and result.stderr.contains(is_for_mail)
      expect whole_disk() == before
    } else {
      expect run_command("--index {path} update mail").exit_code == 0
    }
  })
}

const path_a = "/here/Mail/cur/100.a:2,S"
const path_b = "/here/Mail/.Work/cur/100.a:2,S"
const path_c = "/here/Mail/new/300.c"
const path_d = "/here/Mail/cur/400.d:2,F"

fn with_mail_to_link(scene: fn()) {
  files: [(Str, [u8])] = [
    ("Mail/cur/100.a:2,S", "From: ann@ex.org\nDate: 3 Mar 2024 10:00 UT\n\nfreight budget"),
    ("Mail/.Work/cur/100.a:2,S", "From: bob@ex.org\nDate: 2 Mar 2024 10:00 UT\n\nfreight budget"),
    ("Mail/new/300.c", "From: ann@ex.org\nDate: 1 Mar 2024 10:00 UT\n\nfreight budget"),
    ("Mail/cur/400.d:2,F", "From: bob@ex.org\nDate: 1 Mar 2024 10:00 UT\n\ninvoice"),
  ]

  with_indexed("Mail", files, scene)
}

// The listing of a maildir that has just these in its cur.
fn maildir_of(in_cur: [Text]) -> List<Text> {
  var names: List<Text> = ["cur", "new", "tmp"]
  for link in in_cur { names.push("cur/{link}") }
  names.sorted()
}

fn freight_links() -> List<Text> {
  maildir_of(["1.100.a:2,S -> {path_a}", "2.100.a:2,S -> {path_b}", "3.300.c -> {path_c}"])
}

// Searches with --links, which mustn't change what's printed or the exit code.
fn search_into(folder: Str, arguments: Str) -> CommandResult {
  result = run_command("search --links {folder} {arguments}")
  expect result == run_command("search {arguments}")
  result
}

test "--links makes a maildir with a link for each line" with scenarios {
  with_mail_to_link(() => {
    make_folder("empty")
    make_link("link", "empty")
    folder = each("found", "/here/found/", "empty/../found", "deep/below/found", "empty", "link")
    result = search_into(folder, "freight")
    expect result.exit_code == 0 and paths_in(result) == [path_a, path_b, path_c]
    expect listing(folder) == freight_links()
  })
}

test "--links numbers the lines that the other options leave" with scenarios {
  with_mail_to_link(() => {
    options = each("--from ann --show", "--in Mail/cur --in Mail/new -n 2 --since 2024")
    expect paths_in(search_into("found", "{options} freight")) == [path_a, path_c]
    expect listing("found") == maildir_of(["1.100.a:2,S -> {path_a}", "2.300.c -> {path_c}"])
  })
}

test "a link has its file's real name, though that isn't printed" with scenarios {
  with_mail(() => {
    write_file("mail/new/a\nb", "\nodd")
    _ = run_command("update mail")
    expect paths_in(search_into("found", "odd")) == ["/here/mail/new/a?b"]
    expect listing("found") == maildir_of(["1.a\nb -> /here/mail/new/a\nb"])
  })
}

test "a search that fails for another reason leaves the links as they were" with scenarios {
  with_mail_to_link(() => {
    arguments = each("--since yesterday freight", "@", "--in nowhere freight", "--index i freight")
    expect search_into("found", arguments).exit_code == 2
    expect not listing(".").has("found")
    _ = search_into("found", "freight")
    expect search_into("found", arguments).exit_code == 2
    expect listing("found") == freight_links()
  })
}

test "if the maildir can't be made or filled, a search says why and prints no line" with scenarios {
  with_mail_to_link(() => {
    write_file("notes.txt", "my notes")
    expect_refusal("search --links notes.txt freight", `"notes.txt": it isn't a folder`)

    longest = "x".repeat(255)
    write_file("Mail/cur/{longest}", "\nfreight")
    _ = run_command("update Mail")
    expect run_command("search --links found freight")
      == refusal("\"found/cur/1.{longest}\": the path or the operation is invalid")
  })
}

test "links below a watched folder are skipped, and never become matches" with scenarios {
  with_mail_to_link(() => {
    _ = search_into("Mail/.Found", "freight")
    updated = run_command("update Mail")
    expect updated.exit_code == 0
    expect updated.stderr.count(`skipped what isn't a regular file path="/here/Mail/.Found/`) == 3
    expect paths_in(run_command("search freight")) == [path_a, path_b, path_c]
    expect listing("Mail/.Found") == freight_links()
  })
}

test "--links leaves just the latest search's matches" with scenarios {
  with_mail_to_link(() => {
    _ = search_into("found", "freight")
    expect search_into("found", "invoice").exit_code == 0
    expect listing("found") == maildir_of(["1.400.d:2,F -> {path_d}"])
    expect search_into("found", "zebra") == nothing_found
    expect listing("found") == maildir_of([])
  })
}

test "a link is cleared out whatever it's now called, and one is made to a file that has gone"
    with scenarios {
  with_mail_to_link(() => {
    _ = search_into("found", "freight")
    rename(
      "found/cur/1.100.a:2,S",
      "found/cur/{each("1.100.a:2,RS", "1700000000.host", ".hidden")}",
    )
    rename("found/cur/3.300.c", "found/new/3.300.c")
    remove_file("Mail/.Work/cur/100.a:2,S")
    expect paths_in(search_into("found", "-n 2 freight")) == [path_a, path_b]
    expect listing("found") == maildir_of(["1.100.a:2,S -> {path_a}", "2.100.a:2,S -> {path_b}"])
  })
}

test "only cur and new are cleared out, and no link there is followed" with scenarios {
  with_mail_to_link(() => {
    mail = listing("Mail")
    write_file("found/tmp/draft", "a draft")
    write_file("found/dovecot.index", "a cache")
    _ = search_into("found/new/inner", "invoice")
    make_link("found/new/folder", "/here/Mail")
    _ = search_into("found", "freight")
    expect listing("found").filter(name => name is not "tmp/draft" | "dovecot.index")
      == freight_links()
    expect read_file("found/tmp/draft") == "a draft"
    expect read_file("found/dovecot.index") == "a cache"
    expect listing("Mail") == mail
  })
}

fn holds_mail(path: Str) -> Text {
  named = if path.has(',') { "\"{path}\"" } else { copy path }  // A plain word isn't quoted.
  "{named} may be mail, so move it or give --links another folder"
}

test "a maildir of real mail is refused, and left as it was" with scenarios {
  with_mail_to_link(() => {
    make_link("link", "Mail/.Work")
    write_file("unread/new/1", "From: cy@ex.org\n\nThis isn't indexed.")
    (folder, file) = each(
      ("Mail", "new/300.c"),
      ("Mail/.Work", "cur/100.a:2,S"),
      ("link", "cur/100.a:2,S"),
      ("unread", "new/1"),
    )
    command = "search --links {folder} {each("freight", "zebra")}"
    expect_refusal(command, holds_mail("{folder}/{file}"))
  })
}

test "a message that was saved among the links isn't cleared out, and nor are they" with scenarios {
  with_mail_to_link(() => {
    _ = search_into("found", "freight")
    saved = "found/{each("cur/4.100.a:2,S", "new/9", "cur/.partial", "cur/box/cur/1")}"
    write_file(saved, "From: me@ex.org\n\nMy only copy.")
    expect_refusal("search --links found invoice", holds_mail(saved))
  })
}

const is_no_maildir = "is a cur or new folder, which is for mail, so give --links another"

test "a maildir of links isn't made among the mail" with scenarios {
  with_indexed("Mail", [("Mail/cur/1", "\nzebra")], () => {
    make_link("link", "Mail/cur")
    for folder in ["Mail/cur", "link", "Mail/new"] {
      expect_refusal("search --links {folder} zebra", "{folder} {is_no_maildir}")
    }

    expect search_into("new/found", "zebra").exit_code == 0
  })
}

test "--links refuses a folder exactly if it's a cur or a new, however it's reached"
    with scenarios {
  with_index(() => {
    name = each("cur", "new", "renew", "cur.d", "new/found")
    path = each(Route.all).to(name) + each("", "/", "/./")
    if name is "cur" | "new" {
      expect_refusal("search --links {path} freight", "{path.trim_suffix("./")} {is_no_maildir}")
    } else {
      expect search_into(path, "freight").exit_code == 0
    }
  })
}

test "a cur, new or tmp that's a link isn't followed" with scenarios {
  with_mail_to_link(() => {
    name = each("cur", "new", "tmp")
    for other in ["cur", "new", "tmp"] {
      if other != name { make_folder("found/{other}") }
    }

    make_link("found/{name}", "../Mail/cur")
    expect_refusal(
      "search --links found freight",
      "\"found/{name}\": it's a symbolic link, which isn't followed",
    )
  })
}

test "a link that's renamed during a search is still cleared out" with scenarios {
  with_mail_to_link(() => {
    _ = search_into("found", "invoice")
    operation = each(1..=120)
    (result, paused) = sim.pause_at_file_operation(
      operation,
      1m,
      () => run_command("search --links found freight"),
      _ => main_host().run_function(() => {
        io.rename("found/cur/1.400.d:2,F", "found/cur/1.400.d:2,FS") catch e {
          if e.reason is not :missing { panic("{e}") }
        }
      }),
    )

    if operation == 120 { expect paused is none }  // So no operation was left out.
    expect result.exit_code == 0 and listing("found") == freight_links()
  })
}

const only_copy = "From: me@ex.org\n\nMy only copy."

// Leaves a link in cur and one in new, and a folder that holds one and a folder that's empty.
fn leave_things_to_clear() {
  _ = search_into("found", "invoice")
  make_folder("found/cur/box")
  make_folder("found/cur/empty")
  for name in ["new/old", "cur/box/old"] { make_link("found/{name}", "Mail/new/300.c") }
}

// Gives a new file this name, as an editor does, and returns whether something else had it.
fn save_as(name: Str) -> Bool {
  was_taken = listing(".").any(entry => entry.cut_text(" -> ").0 == name)
  make_folder(name.cut_last('/').0)
  write_file("draft", only_copy)
  main_host().run_function(() => {
    _ = io.remove_folder_if_empty(system.any_path(name)) catch e { panic("{e}") }
  })

  rename("draft", name)
  was_taken
}

const most_operations = 260

// Searches into found, and calls `meanwhile` just before this one of the search's file operations.
fn search_around<T: Copy + Owned>(
  operation: Int,
  meanwhile: concurrent fn() -> T,
) -> (CommandResult, T?) {
  (result, outcome) = sim.pause_at_file_operation(
    operation,
    1m,
    () => run_command("search --links found freight"),
    _ => meanwhile(),
  )

  if operation == most_operations { expect outcome is none }  // So no operation was left out.
  (result, outcome)
}

test "a file that arrives during a search is kept, whenever it comes and whatever its name"
    with scenarios {
  set_time_limit(120s)
  with_mail_to_link(() => {
    leave_things_to_clear()
    name = each("cur/1.400.d:2,F", "new/old", "cur/box/old", "cur/empty", "cur/3.300.c", "new/9")
    path = "found/{name}"
    (result, saved) = search_around(each(1..=most_operations), () => save_as(path))
    took_a_place = saved else return
    expect read_file(path) == only_copy and listing("found/tmp").is_empty()
    if result.exit_code == 0 {
      // It came too late to be met, so it can't have had the name of anything that was to go.
      expect not took_a_place or name == "cur/3.300.c"
      expect result == run_command("search freight")
    } else {
      expect result.exit_code == 2 and result.stdout == "" and result.stderr.contains(path)
    }
  })
}

// Returns the name of each file that `save_as` wrote.
fn saved_files() -> List<Text> {
  whole_disk()
    .filter(((_, bytes)) => bytes is some(held) and held == only_copy.bytes)
    .map(((name, _)) => copy name)
}

type Fault = failed_call | power_loss

test "a file that arrives keeps its name if a call then fails, and isn't lost if the power does"
    with scenarios {
  set_time_limit(120s)
  with_mail_to_link(() => {
    _ = search_into("found", "invoice")
    path = "found/cur/1.400.d:2,F"
    (_, fault) = search_around(each(1..=most_operations), () => {
      if not save_as(path) { return none }
      (fault, steps) = (each(Fault.all), each(0..16))
      main_host().edit_disk(disk => match fault {
        :failed_call => disk.failing_calls = [steps]
        :power_loss => disk.power_loss_after = steps
      })

      some(fault)
    })

    some(some(kind)) = fault else return
    main_host().edit_disk(disk => {
      disk.failing_calls = []
      disk.power_loss_after = -1
    })

    // If the power fails during a move, the file may be left with either name, or with both.
    if kind is :power_loss { power_loss() } else { expect saved_files() == [path] }
    left = saved_files()
    expect run_command("search --links found freight") == refusal(holds_mail(left[0]))
    expect saved_files() == left
  })
}

test "searches into one folder take turns, and it's left with the last one's links" with scenarios {
  with_mail_to_link(() => {
    if each(false, true) { _ = search_into("found", "--from bob freight") }
    operation = each(1..=150)
    ((first, first_end), paused) = sim.pause_at_file_operation(
      operation,
      2s,
      () => timed_search("freight"),
      _ => timed_search("invoice"),
    )

    if operation == 150 { expect paused is none }  // So no operation was left out.
    (second, second_end) = paused else return
    expect first == run_command("search freight") and second == run_command("search invoice")
    expect listing("found")
      == if first_end > second_end {
        freight_links()
      } else {
        maildir_of(["1.400.d:2,F -> {path_d}"])
      }
  })
}

fn timed_search(word: Str) -> (CommandResult, MonotonicTime) {
  (run_command("search --links found {word}"), Clock.monotonic())
}

test "whatever fails, mail is kept, and a line is only printed once its links are there"
    with scenarios {
  with_mail_to_link(() => {
    _ = search_into("found", "invoice")
    rename("found/cur/1.400.d:2,F", "found/new/1.400.d")
    mail = whole_disk().filter(((name, _)) => name.starts_with("Mail"))
    result = simulate(() => run_command("search --links found freight"))
    power_loss()
    expect whole_disk().filter(((name, _)) => name.starts_with("Mail")) == mail
    if result.exit_code == 0 {
      expect result == run_command("search freight")
    } else {
      // The first two are for SIGKILL and SIGTERM.
      expect result.exit_code is 137 | 143 or (result.exit_code == 2 and result.stderr != "")
    }

    if result.stdout != "" { expect listing("found") == freight_links() }

    expect search_into("found", "freight").exit_code == 0
    power_loss()
    expect listing("found") == freight_links()
  })
}
