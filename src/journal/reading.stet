// Reads files that may not be there.
import io
import json { Json }
import ./obstacles { Obstacle }

pub fn read_if_present(root: io.Folder, path: Str) -> List<u8>? {
  root.read(path) catch io.Error { reason: :missing, .. } { return none }
}

// Reads one of the journal's own files, if it's there.
pub fn read_saved<T: Json + Owned>(root: io.Folder, path: Str) -> T? {
  saved = try read_if_present(root, path)
  json.decode_saved<T>(saved) catch e { fail Obstacle { message: "{path} is damaged: {e}" } }
}
