// The history as one web page.
import markup
import ./attachments { Attachment }
import ./coverage { Period, is_uncovered, marks }
import ./histories { History, Stretch }
import ./messages { Message }
import ./minutes { Minute, clock_text, date_text }

const style: Html = embed "style.html"
const color_count = 8  // The style has classes c0 to c7.

const overlap_notice: Html = "<aside>This next part has too little in common with the above to be lined up with it. It keeps its own clock, and may repeat some messages.</aside>\n"

pub fn render(history: History, files: [Attachment]) -> Html {
  // Each uncovered minute between two stretches is in a gap that the page names.
  claim every minute: Int {
    if is_uncovered(periods_of(by_start(history)), minute) {
      any gap: Period {
        marks(gap, minute) and result.text().contains(gap_notice(gap).text())
      }
    }
  }

  // No other minute is.
  claim before gap_notice(gap) {
    every minute: Int {
      if marks(gap, minute) { is_uncovered(periods_of(by_start(history)), minute) }
    }
  }

  stretches = by_start(history)
  periods = periods_of(stretches)
  gaps = coverage.gaps_to_mark(periods)
  var writer = Writer { index: attachments.Index.new(history, files) }
  for at, stretch in stretches {
    invariant every earlier in gaps[..at] {
      if earlier is some(gap) { writer.body.text().contains(gap_notice(gap).text()) }
    }

    if gaps[at] is some(gap) {
      writer.body.add(gap_notice(gap))
    } else if at > 0 {
      writer.body.add(overlap_notice)
    }

    writer.add_stretch(stretch, periods[at])
  }

  if stretches.is_empty() { writer.body.add("<p>No export has been dropped in yet.</p>") }
  years = writer.years.keys().sorted().map(year => year_link(year))
  """
    <!doctype html>
    <meta charset="utf-8">
    <meta name="viewport" content="width=device-width">
    <title>One Long Family Chat</title>
    {style}<h1>One Long Family Chat</h1>
    <nav>{years}</nav>
    {writer.body}
    """
}

fn year_link(year: Int) -> Html { "<a href='#y{year}'>{year}</a> " }

fn by_start(history: History) -> List<Stretch> {
  claim is_permutation(result, history.stretches)

  history.stretches.sorted_by(stretch => coverage.period_of(stretch.messages()).start)
}

fn periods_of(stretches: [Stretch]) -> List<Period> {
  claim result.size == stretches.size
  claim every at, stretch in stretches { result[at] == coverage.period_of(stretch.readings[0]) }

  stretches.map(stretch => coverage.period_of(stretch.messages()))
}

fn gap_notice(gap: Period) -> Html {
  "<aside>No export covers the time between {moment_text(gap.start)} and {moment_text(gap.end)}. Each side keeps its own clock.</aside>\n"
}

fn moment_text(minute: Minute) -> Text { "{date_text(minute)} at {clock_text(minute)}" }

type Writer {
  index: attachments.Index,
  body: Html = "",
  years: Set<Int> = Set(),
  colors: Map<Text, Int> = Map(),  // By sender.
}

fn Writer.add_stretch(edit self, stretch: Stretch, period: Period) {
  claim @body.text().starts_with((old @body).text())

  (from, to) = (date_text(period.start), date_text(period.end))
  title = if from == to { from } else { "{from} to {to}" }
  @body.add("<h2>{title}</h2>\n<p class='about'>Times and names are as in {stretch.name}.</p>\n")
  if stretch.readings.size > 1 {
    @body.add("<p class='about'>These dates also make sense with days and months swapped.</p>\n")
  }

  for join in stretch.joins { @body.add("<p class='about'>{join.description()}</p>\n") }
  for day in stretch.messages().chunks_by(message => message.time.floor_div(minutes.day)) {
    @add_day(day)
  }
}

fn Writer.add_day(edit self, day: [Message]) {
  year = Int(minutes.date(day[0].time).year)
  if not @years.has(year) {
    @years.add(year)
    @body.add("<a id='y{year}'></a>")
  }

  lines = day.map(message => @line(message))
  @body.add("<article><h3>{date_text(day[0].time)}</h3>\n{lines}</article>\n")
}

fn Writer.line(edit self, message: Message) -> Html {
  clock: Html = "<time>{clock_text(message.time)}</time>"
  if message.kind is :notice { return "<p>{clock} <i>{message.text}</i></p>\n" }

  next_color = @colors.size % color_count
  color = @colors.get_or_insert(message.sender, next_color)
  attached: Html = if message.kind is :attachment { @attached(message) } else { "" }
  "<p>{clock} <b class='c{color}'>{message.sender}</b> {attached}{message.text}</p>\n"
}

fn Writer.attached(self, message: Message) -> Html {
  path = message.files.first() else return "<i>(attachment left out of the export)</i> "
  found = @index.find(message) else return "<i>(waiting for {attachments.file_name(path)})</i> "
  doubt: Html = if found.is_certain {
    ""
  } else {
    "<i>(uncertain: several files or messages have this name)</i> "
  }

  "{doubt}{found.files.map(file => link(file))}"
}

fn link(file: Attachment) -> Html {
  (name, copy_name) = (attachments.file_name(file.path), file.copy_name())
  if not file.is_picture() { return "<a href='media/{copy_name}'>{name}</a> " }
  "<a href='media/{copy_name}'><img src='media/{copy_name}' alt='{name}' loading='lazy'></a>"
}
