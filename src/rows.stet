// What the rows of the logs say, in terms of titles. Only claims use this: they compare a `Wiki`
// with the rows that it was built from.
import ./timeline { Change }
import ./wiki { Revision }

pub data Row { at: Moment, title: Text, event: Event }

pub type Event = revised(Revision) | included(template: Text, is_included: Bool) | rendered

// A page's revisions, in the order that they were given.
pub spec fn revisions_in(rows: [Row], title: Text) -> [Change<Revision>] {
  rows.filter_map(row => if row.title == title and row.event is :revised(revision) {
    some(Change { at: row.at, value: revision })
  } else {
    none
  })
}

// The changes to whether a page included a template, in the order that they were given.
pub spec fn inclusions_in(rows: [Row], title: Text, template: Text) -> [Change<Bool>] {
  rows.filter_map(
    row => if row.title == title
        and row.event is :included(named, is_included)
        and named == template {
      some(Change { at: row.at, value: is_included })
    } else {
      none
    }
  )
}

pub spec fn is_rendered_in(rows: [Row], title: Text, moment: Moment) -> Bool {
  any row in rows {
    row.title == title and row.at == moment and row.event is :rendered
  }
}

// Whether a row gave this revision of the page with this status.
pub spec fn has_verdict(rows: [Row], title: Text, name: Text, is_faulty: Bool) -> Bool {
  any row in rows {
    row.title == title
      and row.event is :revised(revision)
      and revision.name == name
      and revision.is_faulty == is_faulty
  }
}

// Whether `end` is the latest time in any row, or none if there are no rows.
pub spec fn is_end_of(rows: [Row], end: Moment?) -> Bool {
  match end {
    none => rows.size == 0
    some(latest) => (any row in rows { row.at == latest })
      and every row in rows { row.at <= latest }
  }
}
