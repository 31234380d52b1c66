// A slow, plain model of the spec. It lives through the events a second at a time, keeps what each
// page shows, and tries every chain. It shares only the report's data types with the program.
import ./report { BrokenPage, Cause, Report, Spell, Stage }

// With so few titles and seconds, ties, cycles and rival chains are common.
pub type Title = a | b | c | d | e
pub type Second = Int where 0 <= it <= 9

pub type Action =
  | save(revision: u8)  // The odd ones are faulty.
  | include(Title)
  | exclude(Title)
  | render
  | view(count: u8)

pub data Event { second: Second, page: Title, action: Action }

fn stamp(second: Second) -> Text { "1970-01-01T00:00:0{second}Z" }

fn status(revision: u8) -> Str {
  if revision % 2 == 1 { "faulty" } else { "clean" }
}

// Returns the name and the contents of each log.
pub fn logs_of(events: [Event]) -> List<(Text, Text)> {
  var revisions = "time,template,revision,status\n", inclusions = "time,page,change,template\n"
  var renderings = "time,page\n", views = "time,page,count\n"
  for event in events {
    start = "{stamp(event.second)},{event.page.name}"
    match event.action {
      :save(revision) => revisions.add("{start},{revision},{status(revision)}\n")
      :include(template) => inclusions.add("{start},add,{template.name}\n")
      :exclude(template) => inclusions.add("{start},remove,{template.name}\n")
      :render => renderings.add("{start}\n")
      :view(count) => views.add("{start},{count}\n")
    }
  }

  [
    ("revisions.csv", revisions),
    ("inclusions.csv", inclusions),
    ("renderings.csv", renderings),
    ("views.csv", views),
  ]
}

type Page {
  revision: u8? = none,
  includes: Set<Text> = Set(),
  shown: List<Cause>? = none,  // The faults in the stored rendering, if there is one.
  spells: List<Spell> = [],
  listing: Text = "",
}

pub type World {
  pages: Map<Text, Page>,
  views: Int = 0,
  affected_views: Int = 0,
  unknown_views: Int = 0,
  last_event: Moment? = none,
}

pub fn World.after(events: [Event]) -> World {
  var world = World { pages: Map.of(Title.all, title => (copy title.name, Page {})) }
  for second in 0..=9 {
    now = events.filter(event => event.second == second)
    if not now.is_empty() { world.last_event = Moment.from_seconds(second) }
    for event in now {
      edit page = world.pages[event.page.name]
      match event.action {
        :save(revision) => page.revision = revision
        :include(template) => _ = page.includes.add(template.name)
        :exclude(template) => _ = page.includes.swap_remove(template.name)
        :render | :view(_) => {}
      }
    }

    for title in Title.all {
      if now.has(Event { second, page: title, action: :render }) {
        world.render(title.name, second)
      }
    }

    for event in now {
      if event.action is :view(count) { world.view(event.page.name, count) }
    }
  }

  world
}

fn World.all_chains(self, start: List<Text>) -> List<List<Text>> {
  var chains: List<List<Text>> = [start]
  for template in @pages[start[start.size - 1]].includes {
    if not start.has(template) { chains.append(@all_chains(start + [template])) }
  }

  chains
}

// Returns the shortest chain to each page that's reached, and of those the first by title.
fn World.best_chains(self, title: Str) -> List<List<Text>> {
  var best = List<List<Text>>()
  for chain in @all_chains([title]).sorted_by(chain => (chain.size, chain.join(" "))) {
    if not best.any(better => better.last() == chain.last()) { best.push(chain) }
  }

  best
}

fn World.faults(self, title: Str) -> List<Cause> {
  var faults = List<Cause>()
  for chain in @best_chains(title) {
    template = chain[chain.size - 1]
    if @pages[template].revision is some(revision) and status(revision) == "faulty" {
      faults.push(Cause { template, revision: "{revision}", chain })
    }
  }

  faults
}

fn World.render(edit self, title: Str, second: Second) {
  for chain in @best_chains(title) {
    template = chain[chain.size - 1]
    revision = @pages[template].revision.map(number => "{number},{status(number)}") else ",unknown"
    parent = chain.get(chain.size - 2) else ""
    @pages[title].listing.add("{stamp(second)},{title},{template},{revision},{parent}\n")
  }

  now = Moment.from_seconds(second)
  faults = @faults(title)
  edit page = @pages[title]
  before = replace(edit page.shown, faults) else []
  if faults == before { return }
  if before.is_empty() {
    page.spells.push(Spell { from: now, until: none, affected_views: 0, stages: [] })
  }

  edit spell = page.spells[page.spells.size - 1]
  if faults.is_empty() {
    spell.until = now
  } else {
    spell.stages.push(Stage { rendered_at: now, faults })
  }
}

fn World.view(edit self, title: Str, count: Int) {
  @views += count
  edit page = @pages[title]
  if page.shown is none {
    @unknown_views += count
  } else if page.is_broken() {
    @affected_views += count
    page.spells[page.spells.size - 1].affected_views += count
  }
}

fn Page.is_broken(self) -> Bool { @shown is some(faults) and not faults.is_empty() }

pub fn World.report(self) -> Report {
  var broken_pages = List<BrokenPage>()
  for title, page in @pages {
    if page.spells.is_empty() { continue }
    blocked_by: List<Cause> = if page.is_broken() { @faults(title) } else { [] }
    broken_pages.push(BrokenPage {
      title,
      affected_views: page.spells.sum(spell => spell.affected_views),
      spells: page.spells,
      refresh: if not page.is_broken() {
        :not_needed
      } else if blocked_by.is_empty() {
        :would_mend
      } else {
        :blocked
      },
      blocked_by,
    })
  }

  Report {
    logs_end: @last_event,
    rendered_pages: @pages.count((_, page) => page.shown is not none),
    views: @views,
    affected_views: @affected_views,
    unknown_views: @unknown_views,
    broken_pages: broken_pages.sorted_by(page => (-page.affected_views, page.title[..])),
  }
}

pub fn World.listing(self) -> Text {
  "time,page,template,revision,status,included_by\n"
    + @pages.map((_, page) => page.listing).join("")
}

fn amount(number: Int) -> Text {
  if number < 1000 { "{number}" } else { "{amount(number / 1000)},{(number % 1000).zero_pad(3)}" }
}

fn view_count(number: Int, kind: Str = "") -> Text {
  if number == 1 { "1 {kind}view" } else { "{amount(number)} {kind}views" }
}

fn printed(moment: Moment) -> Text { stamp(moment.seconds()) }

fn elapsed(from: Moment, to: Moment) -> Text { "{to.seconds() - from.seconds()}s" }

fn cause_line(prefix: Str, cause: Cause) -> Text {
  "{prefix}{cause.chain.join(" > ")}, revision {cause.revision}"
}

fn spell_lines(spell: Spell, end: Moment) -> List<Text> {
  span = match spell.until {
    some(until) =>
      "from {printed(spell.from)} until {printed(until)} ({elapsed(spell.from, until)})"
    none => "since {printed(spell.from)} ({elapsed(spell.from, end)} so far)"
  }

  var lines: List<Text> = ["  Broken {span}, {view_count(spell.affected_views)}"]
  for stage in spell.stages {
    lines.append(stage.faults.map(cause => cause_line("    {printed(stage.rendered_at)}  ", cause)))
  }

  lines
}

// The text report, which is a list of paragraphs.
pub fn World.text(self) -> Text {
  end = @last_event else return "The logs are empty.\n"
  found = @report()
  var summary: List<Text> = [
    "Logs end:          {printed(end)}",
    "Pages broken:      {found.broken_pages.size} of {found.rendered_pages} rendered",
    "Still broken:      {@pages.count((_, page) => page.is_broken())}",
    "Views affected:    {amount(@affected_views)} of {amount(@views)}",
  ]
  if @unknown_views != 0 {
    summary.push("Views not judged:  {amount(@unknown_views)}, with no earlier rendering logged")
  }

  var paragraphs: List<List<Text>> = [summary]
  var ready: List<Text> = ["Refresh now:"]
  var waiting: List<Text> = ["Refresh once these faults are mended:"]
  for page in found.broken_pages {
    var lines: List<Text> = ["{page.title}: {view_count(page.affected_views, "affected ")}"]
    for spell in page.spells { lines.append(spell_lines(spell, end)) }

    paragraphs.push(lines)
    if page.refresh == :would_mend { ready.push("  {page.title}") }
    waiting.append(page.blocked_by.map(cause => cause_line("  ", cause)))
  }

  if ready.size > 1 { paragraphs.push(ready) }
  if waiting.size > 1 { paragraphs.push(waiting) }
  paragraphs.map(lines => lines.map(line => "{line}\n").join("")).join("\n")
}
