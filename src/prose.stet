// Writes the report for people to read.
import printf
import ./entries { BrokenPage, Cause, ListedSpell }
import ./figures { Figures, Views }
import ./report { Report }
import ./words { counted, duration, timestamp }

pub fn write<E>(report: Report, add: fn([u8]) fails E) {
  each_line(report, line => {
    // Titles are other people's text, which mustn't control the terminal or forge a line.
    add(printf.replace_control_chars(line))
    add("\n")
  })
}

fn each_line<E>(report: Report, say: fn(Str) fails E) {
  logs_end = report.logs_end else return say("The logs are empty.")
  pages = report.broken_pages
  say("Logs end:          {timestamp(logs_end)}")
  say("Pages broken:      {share(pages.size, report.rendered_pages)} rendered")
  say("Still broken:      {pages.count(page => page.refresh != :not_needed).with_commas()}")
  say("Views affected:    {amount(report.affected_views)} of {report.views.with_commas()}")
  if report.unknown_views.figures().most > 0 {
    say("Views not judged:  {amount(report.unknown_views)}, with no earlier rendering logged")
  }

  for page in pages {
    if page.shown_spells is some(spells) {
      say("")
      write_page(page, spells, logs_end, say)
    }
  }

  if report.cut is some(cut) {
    views = amount_of(cut.affected_views, "affected view")
    say("")
    say("Not shown: {counted(cut.pages, "more page")}, with {views}")
  }

  // These lists are never cut, since a page that was left off them would stay broken.
  if pages.any(page => page.refresh == :would_mend) {
    say("")
    say("Refresh now:")
    for page in pages {
      if page.refresh == :would_mend { say("  {page.title}") }
    }
  }

  if pages.any(page => page.refresh == :blocked) {
    say("")
    say("Refresh once these faults are mended:")
    for page in pages {
      for cause in page.blocked_by { say("  {describe(cause)}") }
    }
  }
}

fn write_page<E>(page: BrokenPage, spells: [ListedSpell], logs_end: Moment, say: fn(Str) fails E) {
  say("{page.title}: {amount_of(page.affected_views, "affected view")}")
  for spell in spells {
    say("  Broken {span(spell, logs_end)}, {amount_of(spell.affected_views, "view")}")
    for stage in spell.stages {
      for cause in stage.faults { say("    {timestamp(stage.rendered_at)}  {describe(cause)}") }
    }
  }
}

fn share(part: Int, whole: Int) -> Text { "{part.with_commas()} of {whole.with_commas()}" }

fn amount(views: Views) -> Text {
  Figures { least, estimate, most } = views.figures()
  if least == most { return least.with_commas() }
  "about {estimate.with_commas()} ({least.with_commas()} to {most.with_commas()})"
}

fn amount_of(views: Views, noun: Str) -> Text {
  Figures { least, most, .. } = views.figures()
  if least == most { counted(least, noun) } else { "{amount(views)} {noun}s" }
}

fn span(spell: ListedSpell, logs_end: Moment) -> Text {
  from = timestamp(spell.from)
  until = spell.until else return "since {from} ({duration(logs_end - spell.from)} so far)"
  "from {from} until {timestamp(until)} ({duration(until - spell.from)})"
}

fn describe(cause: Cause) -> Text { "{cause.chain.join(" > ")}, revision {cause.revision}" }
