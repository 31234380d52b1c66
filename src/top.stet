// All that `--top` decides: which pages the report shows, and whether chains are kept until the
// report is made, or found again then.
import ./chains { Fault, Marks, faults_with_new_marks, find_faults }
import ./ids { PageId }
import ./wiki { Wiki }

const max_top = 1_000_000_000

// How many pages to show at most.
pub data Top { pages: Int } where 1 <= pages <= max_top

pub Top is Shown, FromText {
  misfit = "must be digits alone, from 1 to 1000000000"

  fn text(self) -> Text { "{@pages}" }

  fn read(text: Str) -> Top? {
    pages = try text.parse_digits(10)
    if 1 <= pages <= max_top { Top { pages } } else { none }
  }
}

// How many of the broken pages are shown. They're the first, in the report's order.
pub fn pages_shown(top: Top?, broken_pages: Size) -> Size {
  min(top?.pages else broken_pages, broken_pages)
}

pub type ChainPolicy = keep | find_again

// Only the views will tell which pages are shown, and they're read after the chains are found. So
// chains are kept only if every page is sure to be shown. Otherwise none is, and those of the pages
// that turn out to be shown are found again. The report is the same either way.
pub fn ChainPolicy.of(top: Top?, wiki: Wiki) -> ChainPolicy {
  if top is none { return :keep }
  most_broken = wiki.pages.count(page => not page.rendered_at.is_empty())
  if pages_shown(top, most_broken) == most_broken { :keep } else { :find_again }
}

// A rendering that the report lists under its spell, if the page is shown. No other module can tell
// whether its faults and their chains were kept.
pub type Stage {
  pub readonly at: Moment,
  pub readonly faults: ProofOnly<List<Fault>>,
  kept_faults: List<Fault>?,
}
  claim if @kept_faults is some(kept) { kept == @faults }

pub fn ChainPolicy.stage(self, at: Moment, faults: [Fault]) -> Stage {
  claim result.at == at and result.faults == faults

  kept_faults = match self {
    :keep => some(copy faults)
    :find_again => none
  }

  Stage { at, faults: proof_only(faults), kept_faults }
}

// Lends the stage's faults to `use`, finding them again if they weren't kept.
pub inline fn Stage.with_faults<T: Owned>(
  self,
  wiki: Wiki,
  page: PageId,
  edit marks: Marks,
  use: fn([Fault]) -> T,
) -> T {
  proved require marks.are_for(wiki), @faults == faults_with_new_marks(wiki, page, @at)

  match @kept_faults {
    some(faults) => use(faults)
    none => use(find_faults(wiki, page, @at, edit marks))
  }
}
