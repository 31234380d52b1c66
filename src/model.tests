// A slow, plain model of the spec. It lives through the events an instant at a time, keeps what
// each page shows, and tries every chain. It shares only the report's data types with the program.
import ./entries { BrokenPage, Cause, ListedSpell, ListedStage }
import ./figures { Figures, Views }
import ./histories { Event, History, Revision, Slot, cell, printed }
import ./report { Report }

type Page {
  revision: Revision? = none,
  includes: Set<Text> = Set(),
  shown: List<Cause>? = none,  // The faults in the stored rendering, if there is one.
  spells: List<ListedSpell> = [],
  listing: Text = "",
}

// What a page showed for a time. Its spells are numbered from 0.
type Sight = unknown | clean | spell(Int)

// A row of views with a period, cut into pieces in which its page didn't change.
type Row {
  title: Text,
  count: Int,
  reached: Moment,
  ends: Moment,
  pieces: List<(Sight, Duration)> = [],
}

pub type World {
  period: Duration?,
  rows: List<Row> = [],
  pages: Map<Text, Page>,
  views: Int = 0,
  affected_views: Int = 0,
  unknown_views: Int = 0,
  last_event: Moment? = none,
  logs: List<(Text, Text)>,
  // Each is a template and the name of its revision.
  saved_faults: Set<(Text, Text)> = Set(),
  rendered_faults: Set<(Text, Text)> = Set(),
}

pub fn World.after(history: History, period: Duration? = none) -> World {
  var world = World {
    period,
    pages: Map.of(history.titles, title => (copy title, Page {})),
    logs: history.logs(),
  }

  for tick in 0..=9 {
    world.live_until(history.moment(tick))
    now = history.events.filter(event => event.tick == tick)
    if not now.is_empty() { world.last_event = history.moment(tick) }
    for event in now {
      edit page = world.pages[history.title(event.page)]
      match event.action {
        :save(number) => {
          revision = event.revision(number)
          page.revision = revision
          if revision.status == "faulty" {
            world.saved_faults.add((history.title(event.page), revision.name))
          }
        }
        :include(template) => _ = page.includes.add(history.title(template))
        :exclude(template) => _ = page.includes.swap_remove(history.title(template))
        :render | :view(_) => {}
      }
    }

    for page in Slot.all {
      if now.has(Event { tick, page, action: :render }) {
        world.render(history.title(page), history.moment(tick))
      }
    }

    for event in now {
      if event.action is :view(count) {
        world.view(history.title(event.page), count, history.moment(tick))
      }
    }
  }

  if world.rows.last() is some(last) and world.last_event is some(latest) {
    world.last_event = max(latest, last.ends)
    world.live_until(last.ends)
  }

  world
}

fn World.live_until(edit self, moment: Moment) {
  for edit row in @rows {
    until = min(moment, row.ends)
    if until <= row.reached { continue }
    row.pieces.push((@pages[row.title].sight(), until - row.reached))
    row.reached = until
  }
}

fn Page.sight(self) -> Sight {
  if @shown is none { :unknown } else if @is_broken() { :spell(@spells.size - 1) } else { :clean }
}

// Gives the count of views at an instant if there's no period, and otherwise its three figures.
fn World.views_of(self, at_instants: Int, is_asked: fn(Str, Sight) -> Bool) -> Views {
  period = @period else return :exact(at_instants)
  var least = 0, most = 0, shares: i128 = 0
  for row in @rows {
    pieces = row.pieces.filter(((sight, _)) => is_asked(row.title, sight))
    if pieces.size == row.pieces.size { least += row.count }
    if pieces.size > 0 { most += row.count }
    for (_, length) in pieces { shares += i128(length.micros()) * row.count }
  }

  whole = i128(period.micros())
  :bounded(Figures { least, estimate: Int((2 * shares + whole) / (2 * whole)), most })
}

// Puts titles in the order of their bytes, without relying on how the program compares text.
fn byte_order(title: Str) -> List<Int> { title.bytes.map(byte => Int(byte)) }

fn World.all_chains(self, start: List<Text>) -> List<List<Text>> {
  var chains: List<List<Text>> = [start]
  for template in @pages[start[start.size - 1]].includes {
    if not start.has(template) { chains.append(@all_chains(start + [template])) }
  }

  chains
}

// Returns the shortest chain to each page that's reached, and of those the first by title.
fn World.best_chains(self, title: Str) -> List<List<Text>> {
  var best = List<List<Text>>()
  chains = @all_chains([title])
  for chain in chains.sorted_by(chain => (chain.size, chain.map(link => byte_order(link)))) {
    if not best.any(better => better.last() == chain.last()) { best.push(chain) }
  }

  best
}

fn World.faults(self, title: Str) -> List<Cause> {
  var faults = List<Cause>()
  for chain in @best_chains(title) {
    template = chain[chain.size - 1]
    if @pages[template].revision is some(revision) and revision.status == "faulty" {
      faults.push(Cause { template, revision: revision.name, chain })
    }
  }

  faults
}

fn World.render(edit self, title: Str, now: Moment) {
  for chain in @best_chains(title) {
    template = chain[chain.size - 1]
    revision = @pages[template].revision else Revision { name: "", status: "unknown" }
    parent = chain.get(chain.size - 2) else ""
    cells: List<Text> = [printed(now), title, template, revision.name, revision.status, parent]
    @pages[title].listing.add("{cells.map(text => cell(text)).join(",")}\n")
  }

  faults = @faults(title)
  for fault in faults { @rendered_faults.add((fault.template, fault.revision)) }

  edit page = @pages[title]
  before = replace(edit page.shown, faults) else []
  if faults == before { return }
  if before.is_empty() {
    page.spells.push(ListedSpell { from: now, until: none, affected_views: :exact(0), stages: [] })
  }

  edit spell = page.spells[page.spells.size - 1]
  if faults.is_empty() {
    spell.until = now
  } else {
    spell.stages.push(ListedStage { rendered_at: now, faults })
  }
}

fn World.view(edit self, title: Str, count: Int, now: Moment) {
  @views += count
  if @period is some(period) {
    @rows.push(Row { title, count, reached: now, ends: now + period })
  }

  edit page = @pages[title]
  if page.shown is none {
    @unknown_views += count
  } else if page.is_broken() {
    @affected_views += count
    edit spell = page.spells[page.spells.size - 1]
    spell.affected_views = :exact(best_guess(spell.affected_views) + count)
  }
}

fn best_guess(views: Views) -> Int {
  match views {
    :exact(count) => count
    :bounded(figures) => figures.estimate
  }
}

fn Page.is_broken(self) -> Bool { @shown is some(faults) and not faults.is_empty() }

pub fn World.report(self) -> Report {
  var broken_pages = List<BrokenPage>()
  for title, page in @pages {
    if page.spells.is_empty() { continue }
    blocked_by: List<Cause> = if page.is_broken() { @faults(title) } else { [] }
    broken_pages.push(BrokenPage {
      title,
      affected_views: @views_of(
        page.spells.sum(spell => best_guess(spell.affected_views)),
        (viewed, sight) => viewed == title and sight is :spell(_),
      ),
      shown_spells: List.filled_by(page.spells.size, number => ListedSpell {
        ..page.spells[number],
        affected_views: @views_of(
          best_guess(page.spells[number].affected_views),
          (viewed, sight) => viewed == title and sight == :spell(number),
        ),
      }),
      refresh: if not page.is_broken() {
        :not_needed
      } else if blocked_by.is_empty() {
        :would_mend
      } else {
        :blocked
      },
      blocked_by,
    })
  }

  Report {
    logs_end: @last_event,
    rendered_pages: @pages.count((_, page) => page.shown is not none),
    views: @views,
    affected_views: @views_of(@affected_views, (_, sight) => sight is :spell(_)),
    unknown_views: @views_of(@unknown_views, (_, sight) => sight is :unknown),
    broken_pages: broken_pages.sorted_by(
      page => (-best_guess(page.affected_views), byte_order(page.title))
    ),
  }
}

pub fn spells_in(page: BrokenPage) -> List<ListedSpell> {
  page.shown_spells else panic("the model's report has every page in full")
}

// What `renderings` prints for these pages.
pub fn World.listing(self, titles: [Text]) -> Text {
  "time,page,template,revision,status,included_by\n"
    + titles.sorted_by(title => byte_order(title)).map(title => @pages[title].listing).join("")
}

fn amount(number: Int) -> Text {
  if number < 1000 { "{number}" } else { "{amount(number / 1000)},{(number % 1000).zero_pad(3)}" }
}

fn figure(views: Views) -> Text {
  if views is :bounded(Figures { least, estimate, most }) and least != most {
    return "about {amount(estimate)} ({amount(least)} to {amount(most)})"
  }

  amount(best_guess(views))
}

fn view_count(views: Views, kind: Str = "") -> Text {
  if figure(views) == "1" { "1 {kind}view" } else { "{figure(views)} {kind}views" }
}

fn elapsed(from: Moment, to: Moment) -> Text {
  if from == to { return "0s" }
  seconds = (to.micros() - from.micros()) / 1_000_000
  if seconds == 0 { return "under 1s" }
  parts: List<Text> = [
    "{seconds / 86_400}d",
    "{seconds / 3600 % 24}h",
    "{seconds / 60 % 60}m",
    "{seconds % 60}s",
  ]
  parts.filter(part => not part.starts_with("0")).join(" ")
}

fn shown(line: Str) -> Text { line.replace("\n", "\u{fffd}").replace("\r", "\u{fffd}") }

fn cause_line(prefix: Str, cause: Cause) -> Text {
  "{prefix}{cause.chain.join(" > ")}, revision {cause.revision}"
}

fn spell_lines(spell: ListedSpell, end: Moment) -> List<Text> {
  span = match spell.until {
    some(until) =>
      "from {printed(spell.from)} until {printed(until)} ({elapsed(spell.from, until)})"
    none => "since {printed(spell.from)} ({elapsed(spell.from, end)} so far)"
  }

  var lines: List<Text> = ["  Broken {span}, {view_count(spell.affected_views)}"]
  for stage in spell.stages {
    lines.append(stage.faults.map(cause => cause_line("    {printed(stage.rendered_at)}  ", cause)))
  }

  lines
}

fn World.not_shown_line(self, pages: [BrokenPage]) -> Text {
  views = @views_of(
    pages.sum(page => best_guess(page.affected_views)),
    (viewed, sight) => pages.any(page => page.title == viewed) and sight is :spell(_),
  )
  more: Text = if pages.size == 1 { "1 more page" } else { "{amount(pages.size)} more pages" }
  "Not shown: {more}, with {view_count(views, "affected ")}"
}

// The text report, which is a list of paragraphs.
pub fn World.text(self, top: Int? = none) -> Text {
  end = @last_event else return "The logs are empty.\n"
  found = @report()
  var summary: List<Text> = [
    "Logs end:          {printed(end)}",
    "Pages broken:      {found.broken_pages.size} of {found.rendered_pages} rendered",
    "Still broken:      {@pages.count((_, page) => page.is_broken())}",
    "Views affected:    {figure(found.affected_views)} of {amount(@views)}",
  ]
  if figure(found.unknown_views) != "0" {
    summary.push(
      "Views not judged:  {figure(found.unknown_views)}, with no earlier rendering logged"
    )
  }

  var paragraphs: List<List<Text>> = [summary]
  var ready: List<Text> = ["Refresh now:"]
  var waiting: List<Text> = ["Refresh once these faults are mended:"]
  var not_shown = List<BrokenPage>()
  for rank, page in found.broken_pages {
    var lines: List<Text> = ["{page.title}: {view_count(page.affected_views, "affected ")}"]
    for spell in spells_in(page) { lines.append(spell_lines(spell, end)) }

    if top is some(n) and rank >= n { not_shown.push(page) } else { paragraphs.push(lines) }
    if page.refresh == :would_mend { ready.push("  {page.title}") }
    waiting.append(page.blocked_by.map(cause => cause_line("  ", cause)))
  }

  if not_shown.size > 0 { paragraphs.push([@not_shown_line(not_shown)]) }
  if ready.size > 1 { paragraphs.push(ready) }
  if waiting.size > 1 { paragraphs.push(waiting) }
  paragraphs.map(lines => lines.map(line => "{shown(line)}\n").join("")).join("\n")
}

pub fn escaped(line: Str) -> Text { line.replace("\n", `\x0a`).replace("\r", `\x0d`) }

fn cut_off_lines(logs: [(Text, Text)]) -> Text {
  logs
    .filter(((_, contents)) => not contents.ends_with("\n"))
    .map(
      ((
        name,
        _,
      )) => "breakage: warning: {name} doesn't end with a line break, so it may be cut off\n"
    )
    .join("")
}

// What `renderings` prints on standard error.
pub fn World.listing_warnings(self) -> Text {
  cut_off_lines(@logs.filter(((name, _)) => name != "views.csv"))
}

// What `report` prints on standard error, with any options.
pub fn World.warnings(self) -> Text {
  var text = cut_off_lines(@logs)
  saved = @saved_faults.keys()
  for (template, name) in saved.sorted_by(fault => (byte_order(fault.0), byte_order(fault.1))) {
    if @rendered_faults.has((template, name)) { continue }
    text.add("breakage: warning: no rendering used faulty revision {name} of {escaped(template)}")
    text.add(" (check its title, and where the renderings end)\n")
  }

  text
}
