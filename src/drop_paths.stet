// Paths in the drop folder, which are relative to its top. A zip counts as a folder.

pub fn file_name(path: Str) -> Str { path.cut_last('/').1 else path }

// It's empty, or ends with a slash.
pub fn folder_of(path: Str) -> Str {
  if path.find_last('/') is some(slash) { path[..slash + 1] } else { "" }
}

// Sync tools and browsers write under such names, and rename the file when it's complete.
const temporary_endings: List<Text> = [".part", ".partial", ".crdownload", ".tmp", "~"]

pub fn is_ignored(name: Str) -> Bool {
  name.starts_with(".") or temporary_endings.any(ending => name.ends_with(ending))
}

pub fn is_zip(path: Str) -> Bool { path.lower_ascii().ends_with(".zip") }

// Where a zip's files are. Many zips come under one name, so each has a folder below that name.
// It's a hidden one, which no listed path can have.
pub fn folder_of_zip(path: Str, sha256: Str) -> Text { "{path}/.{sha256}" }

// A path as the page and the log give it, without a zip's hidden folder.
pub fn shown(path: Str) -> Text {
  path.split('/').filter(part => not part.starts_with(".")).join("/")
}
