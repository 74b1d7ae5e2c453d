// mailsearch watch FOLDER...
// mailsearch update FOLDER...
// mailsearch search QUERY...
import cli
import error
import io
import settings
import system
import time
import ./index { Busy, Index, Occupied }
import ./indexer
import ./links { HoldsMail }
import ./location
import ./maildirs { AmongMail, Root, Survey }
import ./narrowing { Filter }
import ./postings { Damaged }
import ./query { Query }
import ./search
import ./segment { Message }
import ./showing
import ./watcher

// Only the index's own code and --links change files, so the code that opens mail only reads it.
claim never uses files except [files.read, Index.open, Index.update, Index.compact, links.fill]

// Finds phrases and nearby words in maildir folders, leaving out quoted replies.
data Options {
  index: cli.File?,  // where the index is kept, if not in ~/.local/share/mailsearch
  command: Command,
}

type Command =
  | watch(folders: Folders)           // keep the index up to date until stopped
  | update(folders: Folders)          // bring the index up to date once
  | search(query: Arguments, Search)  // find a word, a "whole phrase", or invoice NEAR/5 overdue

data Search {
  limit: Limit?,            // print only the best N matches
  senders: List<Text>,      // keep mail whose sender has these words, in this order
  since: Text?,             // keep mail from this YYYY, YYYY-MM or YYYY-MM-DD on, in UTC
  until: Text?,             // keep mail up to the end of this one
  folders: List<cli.File>,  // keep mail at or below this folder
  show: Bool,               // add each message's subject and an excerpt
  links: cli.File?,         // make this a maildir of links to just these matches
}

type Folders = List<cli.File> where it.size > 0
type Arguments = List<Text> where it.size > 0
type Limit = Int where it >= 1

Options is cli.Cli { index as "--index FOLDER", command as "COMMAND" }

Search is cli.Cli {
  limit as "-n --limit N",
  senders as "--from TEXT",
  since as "--since DATE",
  until as "--until DATE"

  folders as "--in FOLDER", links as "--links FOLDER"
}

fn index_folder(named: cli.File?) -> Path {
  named?.path()
    else in_data_home()
    else settings.path("HOME/.local/share/mailsearch")
    else fail settings.invalid("HOME", "it isn't set, so give --index")
}

// The XDG rules say to ignore a relative path.
fn in_data_home() -> Path? {
  data_home = try settings.text("XDG_DATA_HOME")
  if data_home.starts_with("/") { settings.path("XDG_DATA_HOME/mailsearch") } else { none }
}

// A signal simply ends the program, since the index has to survive that at any moment anyway.
fn watch(folder: Path, folders: Folders) -> u8 {
  roots = folders.map(each => Root.open(each.path()))
  var index = Index.open(folder)
  watcher.run(edit index, roots)
  0
}

// Returns 1 if some mail couldn't be read.
fn update(folder: Path, folders: Folders) -> u8 {
  roots = folders.map(each => Root.open(each.path()))
  var index = Index.open(folder)
  skipped = indexer.apply(edit index, Survey.of_everything(roots))
  if skipped.count == 0 { 0 } else { 1 }
}

fn filter_for(options: Search) -> Filter {
  Filter {
    senders: options.senders.map(text => narrowing.parse_sender(text)),
    period: narrowing.parse_period(options.since, options.until),
    folders: Set.of(options.folders.map(each => maildirs.folder_name(each.path()))),
  }
}

// Returns 1 if nothing matches, as grep does.
fn print_matches(folder: Path, arguments: Arguments, options: Search) -> u8 {
  // Narrowing only takes lines away, and the limit counts what's left.
  claim before print_lines(printed, _, _) {
    any search.run(_, _) returned ranked {
      any filter_for(_) returned filter {
        printed == ranked
          .filter(message => filter.keeps(message))
          .first_items(options.limit else ranked.size)
      }
    }
  }

  // Only --show reads mail.
  claim never uses files except [search.run, maildirs.folder_name, showing.fields_for, links.fill]
  claim if not options.show { showing.fields_for never called }

  // Only --links writes anything, and only once the search has its answer.
  claim never uses files except [files.read, links.fill]
  claim if options.links is none { links.fill never called }
  claim before links.fill(path, _) {
    options.links is some(maildir) and path == maildir.path() and search.run returned _
  }

  // The links are made before any line is printed, and for the same messages.
  claim before print_lines(printed, _, _) {
    options.links is none or any links.fill(_, linked) returned _ { linked == printed }
  }

  clauses = query.parse(arguments)
  filter = filter_for(options)
  var matches = search.run(folder, clauses)

  // This comes after the ranking, since each match's score depends on the others.
  matches.retain(message => filter.keeps(message))
  best = matches.first_items(options.limit else matches.size)
  _lock = if options.links is some(maildir) { some(links.fill(maildir.path(), best)) } else { none }
  print_lines(best, clauses, options.show)
  if matches.is_empty() { 1 } else { 0 }
}

fn print_lines(messages: [Message], clauses: Query, show: Bool) {
  claim before showing.fields_for(message, _) { show and messages.has(message) }

  io.with_stdout(add => {
    for message in messages {
      add(concat([line_for(message), if show { shown(message, clauses) } else { "" }, "\n"]))
    }
  })
}

fn line_for(message: Message) -> List<u8> {
  path = system.raw_name_bytes(message.path)
    .map(byte => if byte < ' ' or byte == 0x7f { '?' } else { byte })
  date = if message.date is some(moment) { "{time.Timestamp.of(moment)}" } else { "-" }
  concat([path, "\t{date}\t{message.printed_sender()}"])
}

fn shown(message: Message, clauses: Query) -> Text {
  fields = showing.fields_for(message, clauses) else return "\t-\t-"
  "\t{fields.subject}\t{fields.excerpt}"
}

fn run(folder: Path, command: Command) -> u8 {
  match command {
    :watch(folders) => watch(folder, folders)
    :update(folders) => update(folder, folders)
    :search(arguments, options) => print_matches(folder, arguments, options)
  }
}

fn no_index(folder: Path) -> LogLine { "mailsearch: there's no index in {folder} yet" }

// Removing the folder is only advised if it's known to hold nothing but the index.
fn explain_damage(folder: Path) -> LogLine {
  damaged: LogLine = "mailsearch: the index in {folder} is damaged"
  holding = location.holding(folder) catch _ { return damaged }
  match holding {
    :index => "{damaged}; remove it, and it will be rebuilt"
    :index_and_more => "{damaged}, and is among other files, so give --index an empty folder"
    :nothing | :other_files => no_index(folder)
  }
}

// Each command only writes in one folder, so that's the one that was refused.
fn explain_among_mail(path: Text, command: Command) -> LogLine {
  option: LogLine = match command {
    :watch(_) | :update(_) => "--index"
    :search(_, _) => "--links"
  }

  "mailsearch: {path} is a cur or new folder, which is for mail, so give {option} another"
}

fn main() -> u8 {
  options = cli.read<Options>("mailsearch") catch e { return cli.report(e) }
  folder = index_folder(options.index) catch e { return io.report(2, "mailsearch: {e}") }
  run(folder, options.command) catch failure {
    io.report(2, match failure {
      query.Mistake(mistake) => "mailsearch: {mistake.message}"
      narrowing.Mistake(mistake) => "mailsearch: {mistake.message}"
      Damaged(_) | error.Error { cause: :damaged, .. } => explain_damage(folder)
      error.Error { cause: :missing, .. } => no_index(folder)
      Busy(_) => "mailsearch: another mailsearch is updating {folder}"
      AmongMail(e) => explain_among_mail(e.path, options.command)
      Occupied(_) =>
        "mailsearch: {folder} has no index and isn't empty, so give --index an empty folder"
      HoldsMail(held) =>
        "mailsearch: {held.path} may be mail, so move it or give --links another folder"
      error.Error(e) => "mailsearch: {e.detail()}"
      io.Error(e) => "mailsearch: {e}"
    })
  }
}
