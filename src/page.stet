// The history as one web page.
part showing

import markup
import ./attachments { Attachment }
import ./coverage { Period, is_uncovered, marks }
import ./drop_paths { file_name }
import ./histories { History, Stretch }
import ./messages { Message }
import ./minutes { Minute, clock_text, date_text }
import ./name_lists { Renaming }
import ./names { Names, as_called }

const style: Html = embed "style.html"
const color_count = 8  // The style has classes c0 to c7.

const overlap_notice: Html = "<aside>This next part has too little in common with the above to be lined up with it. It keeps its own clock, and may repeat some messages.</aside>\n"

pub fn render(history: History, files: [Attachment], renamings: [Renaming] = []) -> Html {
  // It has every message of every stretch, in order, each with its own line, whatever the list
  // says.
  claim shows(
    result.text(),
    by_start(history).flat_map(stretch => as_called(stretch, history.stretches, renamings)),
  )

  // Each uncovered minute between two stretches is in a gap that the page names.
  claim every minute: Int {
    if is_uncovered(periods_of(by_start(history)), minute) {
      any gap: Period {
        marks(gap, minute) and result.text().contains(gap_notice(gap).text())
      }
    }
  }

  // No other minute is.
  claim before gap_notice(gap) {
    every minute: Int {
      if marks(gap, minute) { is_uncovered(periods_of(by_start(history)), minute) }
    }
  }

  stretches = by_start(history)
  periods = periods_of(stretches)
  gaps = coverage.gaps_to_mark(periods)
  names = Names.new(renamings, history.stretches)
  var writer = Writer { index: attachments.Index.new(history, files) }, body: Html = ""
  for at, stretch in stretches {
    invariant every earlier in gaps[..at] {
      if earlier is some(gap) { body.text().contains(gap_notice(gap).text()) }
    }

    notice: Html = if gaps[at] is some(gap) {
      gap_notice(gap)
    } else if at > 0 {
      overlap_notice
    } else {
      ""
    }

    section = writer.section(stretch, periods[at], names)
    proof shows_next(
      body.text(),
      stretches[..at].flat_map(done => as_called(done, history.stretches, renamings)),
      notice.text(),
      section.text(),
      as_called(stretch, history.stretches, renamings),
      [],
    )
    body.add(notice)
    body.add(section)
  }

  spec all = stretches.flat_map(done => as_called(done, history.stretches, renamings))
  years = writer.years.keys().sorted().map(year => year_link(year))
  head: Html = """
    <!doctype html>
    <meta charset="utf-8">
    <meta name="viewport" content="width=device-width">
    <title>One Long Family Chat</title>
    {style}<h1>One Long Family Chat</h1>
    <nav>{years}</nav>

    """
  foot: Html = if stretches.is_empty() { "<p>No export has been dropped in yet.</p>" } else { "" }
  proof shows_next([], [], head.text(), body.text(), all, foot.text())
  "{head}{body}{foot}"
}

fn year_link(year: Int) -> Html { "<a href='#y{year}'>{year}</a> " }

fn by_start(history: History) -> List<Stretch> {
  claim is_permutation(result, history.stretches)

  history.stretches.sorted_by(stretch => coverage.period_of(stretch.messages()).start)
}

fn periods_of(stretches: [Stretch]) -> List<Period> {
  claim result.size == stretches.size
  claim every at, stretch in stretches { result[at] == coverage.period_of(stretch.readings[0]) }

  stretches.map(stretch => coverage.period_of(stretch.messages()))
}

fn gap_notice(gap: Period) -> Html {
  "<aside>No export covers the time between {moment_text(gap.start)} and {moment_text(gap.end)}. Each side keeps its own clock.</aside>\n"
}

fn moment_text(minute: Minute) -> Text { "{date_text(minute)} at {clock_text(minute)}" }

type Writer {
  index: attachments.Index,
  years: Set<Int> = Set(),
  colors: Map<Text, Int> = Map(),  // By the name that's shown.
}

fn Writer.section(edit self, stretch: Stretch, period: Period, names: Names) -> Html {
  claim shows(result.text(), as_called(stretch, names.stretches, names.renamings))

  var html = heading(stretch, period, names)
  messages = names.renamed(stretch)
  days = messages.chunks_by(message => message.time.floor_div(minutes.day))
  for at, day in days {
    article = @article(day)
    proof shows_both(html.text(), days[..at].flat_map(done => done), article.text(), day)
    html.add(article)
  }

  html
}

fn heading(stretch: Stretch, period: Period, names: Names) -> Html {
  (from, to) = (date_text(period.start), date_text(period.end))
  title = if from == to { from } else { "{from} to {to}" }
  var html: Html =
    "<h2>{title}</h2>\n<p class='about'>Times and names are as in {stretch.name}.</p>\n"
  if stretch.readings.size > 1 {
    html.add("<p class='about'>These dates also make sense with days and months swapped.</p>\n")
  }

  for join in stretch.joins { html.add("<p class='about'>{join.description()}</p>\n") }
  for renaming in names.applying_to(stretch) {
    html.add("<p class='about'>{renaming.name} is shown as {renaming.shown_as}.</p>\n")
  }

  html
}

fn Writer.article(edit self, day: [Message]) -> Html {
  claim shows(result.text(), day)

  var html: Html = ""
  year = Int(minutes.date(day[0].time).year)
  if not @years.has(year) {
    @years.add(year)
    html.add("<a id='y{year}'></a>")
  }

  html.add("<article><h3>{date_text(day[0].time)}</h3>\n")
  for at, message in day {
    line = @line(message)
    proof shows_one(line.text(), message)

    // The lines so far, followed by this one, show one more of the day's messages.
    proof shows_both(html.text(), day[..at], line.text(), [message])
    html.add(line)
  }

  end: Html = "</article>\n"
  proof shows_both(html.text(), day, end.text(), [])
  html.add(end)
  html
}

fn escaped(text: Str) -> Html { "{text}" }

fn Writer.line(edit self, message: Message) -> Html {
  claim is_line(result.text(), message)

  (clock, words) = (escaped(clock_text(message.time)), escaped(message.text))
  if message.kind is :notice { return "<p><time>{clock}</time> <i>{words}</i></p>\n" }

  name = message.sender
  next_color = @colors.size % color_count
  color = @colors.get_or_insert(name, next_color)
  attached: Html = if message.kind is :attachment { @attached(message) } else { "" }
  "<p><time>{clock}</time> <b class='c{color}'>{escaped(name)}</b> {attached}{words}</p>\n"
}

fn Writer.attached(self, message: Message) -> Html {
  path = message.files.first() else return "<i>(attachment left out of the export)</i> "
  found = @index.find(message) else return "<i>(waiting for {file_name(path)})</i> "
  warning: Html = if found.is_ambiguous {
    "<i>(uncertain: several files or messages have this name)</i> "
  } else {
    ""
  }

  "{warning}{found.files.map(file => link(file))}"
}

fn link(file: Attachment) -> Html {
  (name, copy_name) = (file_name(file.path), file.copy_name())
  if not file.is_picture() { return "<a href='media/{copy_name}'>{name}</a> " }
  "<a href='media/{copy_name}'><img src='media/{copy_name}' alt='{name}' loading='lazy'></a>"
}
