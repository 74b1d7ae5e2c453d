// `search --links`, when nothing else touches its folder meanwhile.
import server/scenarios { CommandResult, read_file, remove_file, run_command, write_file }
import ./machine {
  expect_refusal, listing, make_folder, make_link, nothing_found, paths_in, refusal, rename,
}
import ./mailboxes { with_indexed, with_mail }

const path_a = "/here/Mail/cur/100.a:2,S"
const path_b = "/here/Mail/.Work/cur/100.a:2,S"
const path_c = "/here/Mail/new/300.c"
pub const path_d = "/here/Mail/cur/400.d:2,F"

pub fn with_mail_to_link(scene: fn()) {
  files: [(Str, [u8])] = [
    ("Mail/cur/100.a:2,S", "From: ann@ex.org\nDate: 3 Mar 2024 10:00 UT\n\nfreight budget"),
    ("Mail/.Work/cur/100.a:2,S", "From: bob@ex.org\nDate: 2 Mar 2024 10:00 UT\n\nfreight budget"),
    ("Mail/new/300.c", "From: ann@ex.org\nDate: 1 Mar 2024 10:00 UT\n\nfreight budget"),
    ("Mail/cur/400.d:2,F", "From: bob@ex.org\nDate: 1 Mar 2024 10:00 UT\n\ninvoice"),
  ]

  with_indexed("Mail", files, scene)
}

// The listing of a maildir that has just these in its cur.
pub fn maildir_of(in_cur: [Text]) -> List<Text> {
  var names: List<Text> = ["cur", "new", "tmp"]
  for link in in_cur { names.push("cur/{link}") }
  names.sorted()
}

pub fn freight_links() -> List<Text> {
  maildir_of(["1.100.a:2,S -> {path_a}", "2.100.a:2,S -> {path_b}", "3.300.c -> {path_c}"])
}

// Searches with --links, which mustn't change what's printed or the exit code.
pub fn search_into(folder: Str, arguments: Str) -> CommandResult {
  result = run_command("search --links {folder} {arguments}")
  expect result == run_command("search {arguments}")
  result
}

pub fn holds_mail(path: Str) -> Text {
  named = if path.has(',') { "\"{path}\"" } else { copy path }  // A plain word isn't quoted.
  "{named} may be mail, so move it or give --links another folder"
}

test "--links makes a maildir with a link for each line" with scenarios {
  with_mail_to_link(() => {
    make_folder("empty")
    make_link("link", "empty")
    folder = each("found", "/here/found/", "empty/../found", "deep/below/found", "empty", "link")
    result = search_into(folder, "freight")
    expect result.exit_code == 0 and paths_in(result) == [path_a, path_b, path_c]
    expect listing(folder) == freight_links()
  })
}

test "--links numbers the lines that the other options leave" with scenarios {
  with_mail_to_link(() => {
    options = each("--from ann --show", "--in Mail/cur --in Mail/new -n 2 --since 2024")
    expect paths_in(search_into("found", "{options} freight")) == [path_a, path_c]
    expect listing("found") == maildir_of(["1.100.a:2,S -> {path_a}", "2.300.c -> {path_c}"])
  })
}

test "a link has its file's real name, though that isn't printed" with scenarios {
  with_mail(() => {
    write_file("mail/new/a\nb", "\nodd")
    _ = run_command("update mail")
    expect paths_in(search_into("found", "odd")) == ["/here/mail/new/a?b"]
    expect listing("found") == maildir_of(["1.a\nb -> /here/mail/new/a\nb"])
  })
}

test "a search that fails for another reason leaves the links as they were" with scenarios {
  with_mail_to_link(() => {
    arguments = each("--since yesterday freight", "@", "--in nowhere freight", "--index i freight")
    expect search_into("found", arguments).exit_code == 2
    expect not listing(".").has("found")
    _ = search_into("found", "freight")
    expect search_into("found", arguments).exit_code == 2
    expect listing("found") == freight_links()
  })
}

test "if the maildir can't be made or filled, a search says why and prints no line" with scenarios {
  with_mail_to_link(() => {
    write_file("notes.txt", "my notes")
    expect_refusal("search --links notes.txt freight", `"notes.txt": it isn't a folder`)

    longest = "x".repeat(255)
    write_file("Mail/cur/{longest}", "\nfreight")
    _ = run_command("update Mail")
    expect run_command("search --links found freight")
      == refusal("\"found/cur/1.{longest}\": the path or the operation is invalid")
  })
}

test "links below a watched folder are skipped, and never become matches" with scenarios {
  with_mail_to_link(() => {
    _ = search_into("Mail/.Found", "freight")
    updated = run_command("update Mail")
    expect updated.exit_code == 0
    expect updated.stderr.count(`skipped what isn't a regular file path="/here/Mail/.Found/`) == 3
    expect paths_in(run_command("search freight")) == [path_a, path_b, path_c]
    expect listing("Mail/.Found") == freight_links()
  })
}

test "--links leaves just the latest search's matches" with scenarios {
  with_mail_to_link(() => {
    _ = search_into("found", "freight")
    expect search_into("found", "invoice").exit_code == 0
    expect listing("found") == maildir_of(["1.400.d:2,F -> {path_d}"])
    expect search_into("found", "zebra") == nothing_found
    expect listing("found") == maildir_of([])
  })
}

test "a link is cleared out whatever it's now called, and one is made to a file that has gone"
    with scenarios {
  with_mail_to_link(() => {
    _ = search_into("found", "freight")
    rename(
      "found/cur/1.100.a:2,S",
      "found/cur/{each("1.100.a:2,RS", "1700000000.host", ".hidden")}",
    )
    rename("found/cur/3.300.c", "found/new/3.300.c")
    remove_file("Mail/.Work/cur/100.a:2,S")
    expect paths_in(search_into("found", "-n 2 freight")) == [path_a, path_b]
    expect listing("found") == maildir_of(["1.100.a:2,S -> {path_a}", "2.100.a:2,S -> {path_b}"])
  })
}

test "only cur and new are cleared out, and no link there is followed" with scenarios {
  with_mail_to_link(() => {
    mail = listing("Mail")
    write_file("found/tmp/draft", "a draft")
    write_file("found/dovecot.index", "a cache")
    _ = search_into("found/new/inner", "invoice")
    make_link("found/new/folder", "/here/Mail")
    _ = search_into("found", "freight")
    expect listing("found").filter(name => name is not "tmp/draft" | "dovecot.index")
      == freight_links()
    expect read_file("found/tmp/draft") == "a draft"
    expect read_file("found/dovecot.index") == "a cache"
    expect listing("Mail") == mail
  })
}

test "a maildir of real mail is refused, and left as it was" with scenarios {
  with_mail_to_link(() => {
    make_link("link", "Mail/.Work")
    write_file("unread/new/1", "From: cy@ex.org\n\nThis isn't indexed.")
    (folder, file) = each(
      ("Mail", "new/300.c"),
      ("Mail/.Work", "cur/100.a:2,S"),
      ("link", "cur/100.a:2,S"),
      ("unread", "new/1"),
    )
    command = "search --links {folder} {each("freight", "zebra")}"
    expect_refusal(command, holds_mail("{folder}/{file}"))
  })
}

test "a message that was saved among the links isn't cleared out, and nor are they" with scenarios {
  with_mail_to_link(() => {
    _ = search_into("found", "freight")
    saved = "found/{each("cur/4.100.a:2,S", "new/9", "cur/.partial", "cur/box/cur/1")}"
    write_file(saved, "From: me@ex.org\n\nMy only copy.")
    expect_refusal("search --links found invoice", holds_mail(saved))
  })
}

test "a cur, new or tmp that's a link isn't followed" with scenarios {
  with_mail_to_link(() => {
    name = each("cur", "new", "tmp")
    for other in ["cur", "new", "tmp"] {
      if other != name { make_folder("found/{other}") }
    }

    make_link("found/{name}", "../Mail/cur")
    expect_refusal(
      "search --links found freight",
      "\"found/{name}\": it's a symbolic link, which isn't followed",
    )
  })
}
