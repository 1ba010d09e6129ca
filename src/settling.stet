// Decides when a dropped file has settled, which is when it has stayed the same for a while.
import io

pub type Tracker { settle: Duration, files: Map<Text, Tracked> = Map() }

// `due` is when to read the file, and is none once it has been read.
data Tracked { stat: io.Stat, due: MonotonicTime? }

pub fn Tracker.new(settle: Duration) -> Tracker { Tracker { settle } }

// Takes a listing of the whole folder. The wait starts again for each file that's new or different.
pub fn Tracker.observe(edit self, listing: [io.Entry], now: MonotonicTime) {
  @files = Map.of(listing, entry => {
    is_same = @files.get(entry.name)?.stat == entry.stat
    (
      entry.name,
      if is_same { @files[entry.name] } else { Tracked { stat: entry.stat, due: now + @settle } },
    )
  })
}

// For a change that the system reported, since a listing misses one that keeps the size and time.
pub fn Tracker.forget(edit self, path: Str) { _ = @files.swap_remove(path) }

// Returns the files whose wait is over, each just once, with the oldest first.
pub fn Tracker.take_due(edit self, now: MonotonicTime) -> List<io.Entry> {
  var entries = List<io.Entry>()
  for name, edit file in @files {
    if file.due is some(due) and due <= now {
      entries.push(io.Entry { name, stat: file.stat })
      file.due = none
    }
  }

  entries.sort_by(entry => (entry.stat.modified, entry.name[..]))
  entries
}

pub fn Tracker.retry(edit self, entry: io.Entry, due: MonotonicTime) {
  @files[entry.name] = Tracked { stat: entry.stat, due }
}

// The files that have been taken, and haven't changed since.
pub fn Tracker.settled(self) -> List<io.Entry> {
  @files.filter_map((name, file) => if file.due is none {
    io.Entry { name, stat: file.stat }
  } else {
    none
  })
}

pub fn Tracker.waiting(self) -> List<Text> {
  @files.filter_map((name, file) => if file.due is none { none } else { copy name })
}

pub fn Tracker.next_due(self) -> MonotonicTime? { @files.filter_map((_, file) => file.due).min() }
