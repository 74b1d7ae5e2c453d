// Follows the mail folders, and updates the index as they change.
//
// An event only says where to look. What's there when it's looked at decides what the index gets,
// so events that are late, repeated or out of order do no harm.
import error
import file_watch
import io
import logging
import queue
import system
import tasks
import unix
import ./index { Index }
import ./indexer
import ./maildirs { Root, Survey }

// Where to look. `root` is a position in the list of roots, and `below` a path within that root.
type Notice =
  | everything
  | folder(root: Size, below: Text)
  | file(root: Size, below: Text)
  | rewritten_file(root: Size, below: Text)

type Notices = concurrent fn(take queue.Request<Notice>) -> queue.Response<Notice>

// If the queue fills up, events wait in the kernel, which says so if it has to drop any.
const queue_size = 1 << 16
const settle_time = 100ms  // lets a burst of changes, or a move's two halves, share one update
const rewatch_delay = 10s  // also how often it's checked where each root's path leads
const retry_delay = 1m

// Runs until the program is stopped, or the index can't be used.
pub fn run(edit index: Index, roots: [Root]) {
  queue.Queue<Notice>.new(queue_size).with_handle(notices => {
    tasks.cancel_when(
      () => apply_notices(edit index, roots, notices),
      () => {
        _ = tasks.map_index(roots.size, at => follow(roots[at], at, notices))
      },
    )
  })
}

fn apply_notices(edit index: Index, first_roots: [Root], notices: Notices) {
  var roots = copy first_roots
  var retry_at: MonotonicTime? = none
  loop {
    until_retry = if retry_at is some(time) { time - Clock.monotonic() } else { forever }
    _ = tasks.limit_waits(min(until_retry, rewatch_delay), () => queue.wait_for_item(notices))
    if tasks.sleep(settle_time) is not :woke { return }

    var batch = queue.drain(notices)
    for edit root in roots {
      earlier = replace(edit root, root.located_again())
      if not root.is_same_place(earlier) { batch.push(:everything) }
    }

    if retry_at is some(time) and time <= Clock.monotonic() {
      batch.push(:everything)
      retry_at = none
    }

    if batch.is_empty() { continue }
    is_done = try_to_apply(edit index, survey_for(batch, roots))
    if not is_done and retry_at is none { retry_at = Clock.monotonic() + retry_delay }
  }
}

// Returns false if something was left undone that may work later.
fn try_to_apply(edit index: Index, survey: Survey) -> Bool {
  skipped = indexer.apply(edit index, survey) catch e {
    if e is not io.Error { reason: :full, .. } | error.Error { cause: :full, .. } { fail e }
    logging.error("the disk is full, so the index is behind until there's room")
    return false
  }

  not skipped.is_worth_retrying
}

fn survey_for(notices: [Notice], roots: [Root]) -> Survey {
  var survey = if notices.has(:everything) { Survey.of_everything(roots) } else { Survey() }
  for notice in Set.of(notices) {
    match notice {
      :everything => {}
      :folder(root, below) => survey.look_at_folder(roots[root], below)
      :file(root, below) => survey.look_at_file(roots[root], below)
      :rewritten_file(root, below) => survey.look_at_rewritten_file(roots[root], below)
    }
  }

  survey
}

// While a root can't be watched, as when it has been moved away, it's looked at now and then.
fn follow(root: Root, at: Size, notices: Notices) {
  var first_look = Notice.everything, is_reported = false
  loop {
    {
      watched = root.located_again()

      // The watch comes first, so that nothing can change unseen between the look and the watch.
      var watch = file_watch.watch_tree(root.path, [])
      logging.info("watching", [("folder", "{root.path}")])
      is_reported = false
      _ = queue.put(notices, replace(edit first_look, :folder(at, "")))

      // Linux doesn't report that the root's path has come to lead somewhere else.
      while not tasks.is_canceled() and root.located_again().is_same_place(watched) {
        changes = tasks.limit_waits(rewatch_delay, () => watch.next()) else continue
        for notice in changes.filter_map(change => notice_for(change, watched, at)) {
          _ = queue.put(notices, notice)
        }
      }
    } catch e {
      if not replace(edit is_reported, true) {
        logging.warn("can't watch, and will keep trying", [
          ("folder", "{root.path}"),
          ("reason", "{e.reason}"),
        ])
      }

      _ = queue.put(notices, replace(edit first_look, :folder(at, "")))
    }

    if tasks.sleep(rewatch_delay) is not :woke { return }
  }
}

fn notice_for(change: unix.Change, root: Root, at: Size) -> Notice? {
  below = system.decode_file_name(change.name)
  match change.kind {
    :events_lost | :watch_ended => :folder(at, "")
    :unreadable => :folder(at, below)
    _ if change.is_folder or below.is_empty() => :folder(at, below)
    // The index and the log may be below a root, and their own changes mustn't set off more work.
    _ if not maildirs.is_message(root.name_of(below)) => none
    :written | :closed_after_write => if change.was_listed {
      none
    } else {
      :rewritten_file(at, below)
    }
    :created | :removed | :moved_away | :moved_here | :metadata_changed => :file(at, below)
  }
}
