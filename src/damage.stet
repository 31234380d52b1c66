// What it means for a page to be broken, or a revision to be used, in terms of the wiki alone. Only
// claims use this.
import ./chains { reaches_fault, uses_fault }
import ./ids { PageId }
import ./wiki { Wiki }

// The spec's rule: the page was rendered with a faulty revision, and hasn't been cleanly since.
pub spec fn was_broken(wiki: Wiki, page: PageId, moment: Moment) -> Bool {
  page < wiki.pages.size and any bad in wiki.pages[page].rendered_at {
    reaches_fault(wiki, page, bad)
      and bad <= moment
      and every later in wiki.pages[page].rendered_at {
        if bad < later <= moment { reaches_fault(wiki, page, later) }
      }
  }
}

pub spec fn was_ever_broken(wiki: Wiki, page: PageId) -> Bool {
  any moment: Moment { was_broken(wiki, page, moment) }
}

pub spec fn was_last_rendered_faulty(wiki: Wiki, page: PageId) -> Bool {
  page < wiki.pages.size
    and wiki.pages[page].rendered_at.last() is some(last)
    and reaches_fault(wiki, page, last)
}

// Whether any logged rendering of any page used this faulty revision of the template.
pub spec fn was_used(wiki: Wiki, template: PageId, name: Text) -> Bool {
  any page in 0..wiki.pages.size { was_used_by(wiki, page, template, name) }
}

pub spec fn was_used_by(wiki: Wiki, page: PageId, template: PageId, name: Text) -> Bool {
  page < wiki.pages.size
    and any at in wiki.pages[page].rendered_at { uses_fault(wiki, page, at, template, name) }
}
