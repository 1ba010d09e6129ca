// Adds exports to a history, for tests that don't need a drop folder.
import ../attachments { Attachment }
import ../exports { Export }
import ../histories { History }
import ../page

pub fn parsed(name: Str, text: Str) -> Export {
  exports.parse(name, text) else panic("it's an export")
}

// The exports arrive in this order.
pub fn history_after(all: [Export]) -> History {
  var history = History.new()
  for export in all { _ = history.add(export) }
  history
}

pub fn page_after(all: [Export], files: [Attachment] = []) -> Text {
  page.render(history_after(all), files).into_text()
}
