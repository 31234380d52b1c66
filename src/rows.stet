// What the rows of the logs say, in terms of titles. Only claims use this: they compare a `Wiki`
// with the rows that it was built from.
import ./chains { includes, is_faulty }
import ./ids { PageId }
import ./timeline { Change, follows, is_true_at, wins }
import ./wiki { Page, Revision, Wiki }

pub data Row { at: Moment, title: Text, event: Event }

pub type Event = revised(Revision) | included(template: Text, is_included: Bool) | rendered

// A page's revisions, in the order that they were given.
pub spec fn revisions_in(rows: [Row], title: Text) -> [Change<Revision>] {
  rows.filter_map(row => if row.title == title and row.event is :revised(revision) {
    some(Change { at: row.at, value: revision })
  } else {
    none
  })
}

// The changes to whether a page included a template, in the order that they were given.
pub spec fn inclusions_in(rows: [Row], title: Text, template: Text) -> [Change<Bool>] {
  rows.filter_map(
    row => if row.title == title
        and row.event is :included(named, is_included)
        and named == template {
      some(Change { at: row.at, value: is_included })
    } else {
      none
    }
  )
}

pub spec fn is_rendered_in(rows: [Row], title: Text, moment: Moment) -> Bool {
  any row in rows {
    row.title == title and row.at == moment and row.event is :rendered
  }
}

// Whether a row gave this revision of the page with this status.
pub spec fn has_verdict(rows: [Row], title: Text, name: Text, verdict: Bool) -> Bool {
  any row in rows {
    row.title == title
      and row.event is :revised(revision)
      and revision.name == name
      and revision.is_faulty == verdict
  }
}

// Whether `end` is the latest time in any row, or none if there are no rows.
pub spec fn is_end_of(rows: [Row], end: Moment?) -> Bool {
  match end {
    none => rows.size == 0
    some(latest) => (any row in rows { row.at == latest })
      and every row in rows { row.at <= latest }
  }
}

// Whether the page has just the revisions and renderings that the rows give its title.
pub spec fn is_as_given(page: Page, rows: [Row]) -> Bool {
  follows(page.revisions, revisions_in(rows, page.title))
    and is_permutation(page.revisions.changes, revisions_in(rows, page.title))
    and every moment: Moment {
      page.rendered_at.has(moment) == is_rendered_in(rows, page.title, moment)
    }
}

// Whether the page has each inclusion that the rows give its title, and each comes and goes as they
// say.
pub spec fn has_given_inclusions(page: Page, titles: [Text], rows: [Row]) -> Bool {
  every id: Int, moment: Moment {
    page.includes(id, moment)
      == (0 <= id < titles.size and is_true_at(inclusions_in(rows, page.title, titles[id]), moment))
  }
}

// Whether every title in the rows has a page, and the wiki has all that they say and nothing else.
pub spec fn is_built_from(wiki: Wiki, rows: [Row]) -> Bool {
  (every row in rows {
    wiki.find(row.title) is not none
      and if row.event is :included(template, _) { wiki.find(template) is not none }
  })
    and (every page in wiki.pages { is_as_given(page, rows) })
    and (every page in wiki.pages {
      has_given_inclusions(page, wiki.pages.map(each => each.title), rows)
    })
    and is_end_of(rows, wiki.ends_at)
}

// The claims about chains and spells speak of `includes` and `is_faulty`. This and the next show
// that those mean what the row in force says.
pub proof fn inclusions_follow_the_rows(
  wiki: Wiki,
  rows: [Row],
  page: PageId,
  template: PageId,
  moment: Moment,
) {
  require is_built_from(wiki, rows), page < wiki.pages.size, template < wiki.pages.size

  spec changes = inclusions_in(rows, wiki.pages[page].title, wiki.pages[template].title)
  claim includes(wiki, page, template, moment)
    == any i, change in changes { wins(changes, i, moment) and change.value }
}

pub proof fn faults_follow_the_rows(wiki: Wiki, rows: [Row], page: PageId, moment: Moment) {
  require is_built_from(wiki, rows), page < wiki.pages.size

  spec changes = revisions_in(rows, wiki.pages[page].title)
  claim is_faulty(wiki, page, moment)
    == any i, change in changes { wins(changes, i, moment) and change.value.is_faulty }
}

// The claims about unused revisions speak of `had_fault`, which means that some row gave it as
// faulty.
pub proof fn faulty_revisions_follow_the_rows(wiki: Wiki, rows: [Row], page: PageId, name: Text) {
  require is_built_from(wiki, rows), page < wiki.pages.size
  claim wiki.pages[page].had_fault(name) == has_verdict(rows, wiki.pages[page].title, name, true)
}
