// Looks at the folder that's named for the index, without changing it.
import io
import ./maildirs

// Whether its files would be taken for messages, once links are followed. It needn't exist yet.
pub fn is_for_mail(path: Path) -> Bool {
  resolved = io.real_path(path) catch io.Error { reason: :missing, .. } { path.display() }
  names = resolved.split('/').filter(name => name is not "" | ".")
  names.last() is some(name) and maildirs.is_message_folder(name)
}
