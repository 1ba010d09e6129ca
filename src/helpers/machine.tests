// Runs the real main on a simulated machine, with the folders drop/ and history/, and reads back
// what it saved.
import server/scenarios { main_host, read_file, read_file_bytes, run_command, write_file }
import ../main as program
import ./march { lines_on }
import ./zip_writer { random_bytes }

pub const once = "drop history --once"

// These are large enough to be copied in several pieces.
pub const her_photo = random_bytes(1, 100_000)
pub const his_photo = random_bytes(2, 100_000)

// The drop folder begins with just this file.
pub fn with_dropped(name: Str, contents: Str, scene: fn()) {
  scenarios.run(program.main, autostart: false, files: [("drop/{name}", contents)], scene)
}

pub fn with_drop_folder(scene: fn()) { with_dropped(".empty", "", scene) }

pub fn run_once() { expect run_command(once).exit_code == 0 }

pub fn save_and_run(name: Str, contents: [u8]) {
  write_file("drop/{name}", contents)
  run_once()
  expect read_file_bytes("drop/{name}") == contents
}

pub fn page() -> Text { read_file("history/index.html") else "</nav>" }

// The page's messages. A link to a copy is shown as what the copy has, as in "13 18:07 Ann: [sea]".
pub fn shown() -> List<Text> {
  pieces = page().replace("<img src=", "<img ").split_text("<a href='media/")
  links = pieces[1..].map(piece => "[{contents_of(piece.cut('\'').0)}]<{piece}")
  lines_on(pieces[0] + links.join("")).map(line => copy line.trim_end())
}

// What a copy in media/ has, or a word for it if that isn't text.
pub fn contents_of(copy_name: Str) -> Text {
  contents = read_file_bytes("history/media/{copy_name}") else return "missing"
  if contents == her_photo { return "hers" }
  if contents == his_photo { return "his" }
  if contents.starts_with("PK") { "a zip" } else { contents.utf8_lossy() }
}

// The contents of each picture on the page.
pub fn pictures() -> List<Text> {
  page().split_text("<img src='media/")[1..].map(rest => contents_of(rest.cut('\'').0))
}

pub fn files_in(folder: Str) -> List<Text> {
  main_host().edit_disk(disk => disk.files.keys()
    .filter_map(path => { copy try path.cut_text("{folder}/").1 }))
}
