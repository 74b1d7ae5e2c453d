// Neither the index nor a maildir of links may be made in a folder that's called cur or new.
import server/scenarios { remove_file, run_command }
import ./linking { search_into }
import ./machine { expect_refusal, make_folder, make_link }
import ./mailboxes { with_index, with_indexed, with_mail }

fn is_for_mail(folder: Str, option: Str) -> Text {
  "{folder} is a cur or new folder, which is for mail, so give {option} another"
}

type Route = missing | missing_with_parent | empty | link | link_to_link | link_above | back_up

// Returns a path to a folder with this name, after making what's on the way.
fn Route.to(self, name: Str) -> Text {
  if self is not :missing | :missing_with_parent | :link_above { make_folder("mail/box/{name}") }
  if self is not :missing_with_parent { make_folder("mail/box/other") }
  make_link("link", if self is :link_above { "mail/box" } else { "mail/box/{name}" })
  make_link("second", "link")
  match self {
    :missing | :missing_with_parent | :empty => "mail/box/{name}"
    :link => "link"
    :link_to_link => "second"
    :link_above => "link/{name}"
    :back_up => "mail/box/other/../{name}"
  }
}

test "the index isn't put among the mail" with scenarios {
  with_mail(() => {
    remove_file("mail/new/2")
    make_link("link", "mail/new")
    expect_refusal("--index mail/new update mail", is_for_mail("mail/new", "--index"))
    expect_refusal("--index link watch mail", is_for_mail("link", "--index"))
    expect_refusal("--index mail/sub/cur update mail", is_for_mail("mail/sub/cur", "--index"))
    expect run_command("--index mail/.index update mail").exit_code == 0
  })
}

test "a folder is refused exactly if it's a cur or a new, however it's reached" with scenarios {
  with_mail(() => {
    name = each("cur", "new", "renew", "cur.d", "new/index")
    path = each(Route.all).to(name) + each("", "/", "/./")
    if name is "cur" | "new" {
      expect_refusal("--index {path} update mail", is_for_mail(path.trim_suffix("./"), "--index"))
    } else {
      expect run_command("--index {path} update mail").exit_code == 0
    }
  })
}

test "a maildir of links isn't made among the mail" with scenarios {
  with_indexed("Mail", [("Mail/cur/1", "\nzebra")], () => {
    make_link("link", "Mail/cur")
    for folder in ["Mail/cur", "link", "Mail/new"] {
      expect_refusal("search --links {folder} zebra", is_for_mail(folder, "--links"))
    }

    expect search_into("new/found", "zebra").exit_code == 0
  })
}

test "--links refuses a folder exactly if it's a cur or a new, however it's reached"
    with scenarios {
  with_index(() => {
    name = each("cur", "new", "renew", "cur.d", "new/found")
    path = each(Route.all).to(name) + each("", "/", "/./")
    if name is "cur" | "new" {
      expect_refusal(
        "search --links {path} freight",
        is_for_mail(path.trim_suffix("./"), "--links"),
      )
    } else {
      expect search_into(path, "freight").exit_code == 0
    }
  })
}
