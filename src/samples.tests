// Helpers that several modules' tests share.
import system
import ./draft { Draft }
import ./mail
import ./segment { Stamp }

// Returns a draft of files with these paths and contents.
pub fn draft_of(files: [(Str, Str)]) -> Draft {
  var gathered = Draft()
  for (path, contents) in files {
    stamp = Stamp { size: contents.size, modified: system.FileTime.from_seconds(0), inode: 1 }
    gathered.add(draft.prepare(path, stamp, mail.decode(contents)))
  }

  gathered
}
