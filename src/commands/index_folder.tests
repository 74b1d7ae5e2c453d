// Which folder the index is put in, and what a command says about one that it can't use.
import server/scenarios {
  CommandResult, read_file, read_file_bytes, remove_file, run_command, write_file,
}
import ../main { with_files }
import ./machine { expect_refusal, refusal, whole_disk }
import ./mailboxes { budget, budget_line, with_mail }

const damaged = refusal("the index in i is damaged; remove it, and it will be rebuilt")

const is_occupied = "has no index and isn't empty, so give --index an empty folder"

const own_names: List<Text> = [
  "segment-0", "segment-1", "segment-01", "log.0", "log.1", "log.torn", "log", ".hidden", "a/b",
]

const own_texts: List<Text> = ["my own\n", "", "\n2027 1 \n", "\n0 \n", "\n-----\nmy own\n"]

fn expect_left_alone(files: Map<Text, Text>) {
  with_mail(() => {
    for name, text in files { write_file("docs/{name}", text) }

    // Empty log files, with nothing beside them, are how an index begins.
    if files.all((name, text) => name is "log.0" | "log.1" and text.is_empty()) {
      expect run_command("--index docs update mail").exit_code == 0
      return
    }

    expect_refusal("--index docs update mail", "docs {is_occupied}")
    expect_refusal("--index docs watch mail", "docs {is_occupied}")
    if files.get("log.0") == "" and files.get("log.1") == "" {
      expect run_command("--index docs search plans") == CommandResult { exit_code: 1 }
    } else {
      expect_refusal("--index docs search plans", "there's no index in docs yet")
    }
  })
}

test "XDG_DATA_HOME is used exactly if it's an absolute path" with scenarios {
  data_home = each("/here/data", "/here/data/", "data", "./data", "../here/data", ".", "~/data", "")
  settings: [Str] = ["HOME=/here/home", "XDG_DATA_HOME={data_home}"]
  with_files([("mail/cur/1", budget)], settings, () => {
    expect run_command("update mail").exit_code == 0
    expected = if data_home.starts_with("/") { "data" } else { "home/.local/share" }
    segments = whole_disk().map(((name, _)) => copy name).filter(name => name.contains("segment"))
    expect segments == ["{expected}/mailsearch/segment-0"]
    expect run_command("search freight").stdout == budget_line
  })
}

test "a file of the user's isn't taken for a segment that a crash left behind" with scenarios {
  with_mail(() => {
    write_file("videos/segment-1", "a film")
    result = run_command("update --index videos mail")
    expect read_file("videos/segment-1") == "a film"
    expect result == refusal("videos {is_occupied}")
  })
}

test "an index isn't made among the user's files" with scenarios {
  with_mail(() => {
    write_file("docs/thesis.txt", "my thesis")
    if each(true, false) { write_file("docs/log.0", "my log") }
    expect_refusal("--index docs update mail", "docs {is_occupied}")
  })
}

test "an index goes on working beside a file that's put there later" with scenarios {
  with_mail(() => {
    _ = run_command("--index docs update mail")
    write_file("docs/thesis.txt", "my thesis")
    remove_file("mail/new/2")
    expect run_command("--index docs update mail").exit_code == 0
    expect run_command("--index docs search plans") == CommandResult { stdout: budget_line }
    expect read_file("docs/thesis.txt") == "my thesis"
  })
}

test "a folder with any files of the user's is refused, and left as it was" (picks: List<(u8, u8)>)
    with scenarios {
  set_time_limit(120s)
  expect_left_alone(Map.of(picks, ((name, text)) => {
    (copy own_names[Int(name) % own_names.size], copy own_texts[Int(text) % own_texts.size])
  }))
}

test "the user's own logs aren't taken for the index's" with scenarios {
  var files = Map<Text, Text>()
  for name in ["log.0", "log.1"] {
    if own_texts.get(each(0..=own_texts.size)) is some(text) { files[name] = text }
  }

  if each(false, true) { files["segment-1"] = "a film" }
  expect_left_alone(files)
}

test "a bad query, a missing index and a damaged one are each explained" with scenarios {
  with_mail(() => {
    expect run_command("search ...") == refusal("the query has no words")
    expect run_command("search --index i a") == refusal("there's no index in i yet")
    _ = run_command("update --index i mail")
    write_file("i/segment-0", "junk")
    expect run_command("search --index i a") == damaged
    expect run_command("update --index i mail") == damaged
  })
}

test "an update says what to do about a segment that's missing" with scenarios {
  with_mail(() => {
    _ = run_command("update --index i mail")
    remove_file("i/segment-0")
    expect run_command("update --index i mail") == damaged
  })
}

type Damage = remove | cut(at: u16) | flip(at: u16, bit: u8)

test "after any damage to a segment, a command is right or says that it's damaged" (damage: Damage)
    with scenarios {
  with_mail(() => {
    _ = run_command("update --index i mail")
    var bytes = read_file_bytes("i/segment-0") else panic("it was just written")
    match damage {
      :remove => remove_file("i/segment-0")
      :cut(at) => write_file("i/segment-0", bytes[..Int(at) % bytes.size])
      :flip(at, bit) => {
        bytes[Int(at) % bytes.size] ^= 1 << (bit % 8)
        write_file("i/segment-0", bytes)
      }
    }

    // This search reads every page, but an update has no need of the words.
    expect run_command("search --index i plans") == damaged
    expect [CommandResult {}, damaged].has(run_command("update --index i mail"))
  })
}

test "a damaged index's folder is only to be removed if it holds nothing else" with scenarios {
  with_mail(() => {
    _ = run_command("update --index i mail")
    write_file(each("i/segment-0", "i/log.0"), "junk")
    command = "--index i {each("update mail", "search plans")}"
    expect run_command(command) == damaged
    write_file(
      "i/{each("thesis.txt", ".hidden", "segment-01", "segment-7/notes", "log.2")}",
      "mine",
    )
    expect run_command(command) == refusal(
      "the index in i is damaged, and is among other files, so give --index an empty folder"
    )
  })
}
