// Notices when another program, or something of the user's, is in a job's way.
import io

// Something other than the disk is in the way.
pub data Obstacle { message: Text }

pub Obstacle is Shown {
  fn text(self) -> Text { @message }
}

pub fn being_changed(path: Str) -> Obstacle {
  Obstacle { message: "another program is changing {path}" }
}

pub fn check_is_free(root: io.Folder, path: Str) {
  if root.exists(path) { fail root.error(path, :exists) }
}

// Whether removing a file that should hold `text` loses nobody's work. The file has to be renamed
// first, so that nobody else can open it and the answer can't go out of date.
pub fn is_untouched(root: io.Folder, path: Str, text: Str) -> Bool {
  (root.is_open_for_writing(path) != true and root.read(path) == text.bytes) catch e {
    // It was a readable file, so somebody has replaced it or changed its mode.
    if e.reason is :link | :is_folder | :not_file | :denied { return false }
    fail e
  }
}
