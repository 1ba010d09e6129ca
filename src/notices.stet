// What the app's notices report. Each phone words one for its owner, as in "You added Bob", so
// their words can't simply be compared.

pub table Event | phrase: Str {
  added         | " added "
  removed       | " removed "
  left          | " left "
  joined        | " joined "
  created       | " created "
  security_code | " security code "
  other_change  | " changed "
}

// The first phrase decides, since a name or a title that comes after it may have another.
pub fn event_in(notice: Str) -> Event? {
  spaced = " {notice.replace(".", " ")} "
  Event.all
    .filter_map(event => (try spaced.find_bytes(event.phrase), event))
    .min_by(((at, _)) => at)
    .map(((_, event)) => event)
}
