// Lists what went into each rendering, as CSV.
import csv
import ./chains { Marks, parts_of }
import ./ids { PageId }
import ./logs { Status }
import ./wiki { Wiki }
import ./words

pub const header = "time,page,template,revision,status,included_by\n"

// Returns a row for each part of one rendering, starting with the page itself.
pub fn rows_for(wiki: Wiki, page: PageId, moment: Moment, edit marks: Marks) -> Text {
  var out = csv.Writer.for_programs(',', line_ending: :lf)
  time = words.timestamp(moment)
  parts = parts_of(wiki, page, moment, edit marks)
  for part in parts {
    out.write_cell(time)
    out.write_cell(wiki.pages[page].title)
    out.write_cell(wiki.pages[part.page].title)
    if wiki.pages[part.page].revisions.value_at(moment) is some(revision) {
      out.write_cell(revision.name)
      out.write_cell(if revision.is_faulty { Status.faulty.name } else { Status.clean.name })
    } else {
      out.write_cell("")
      out.write_cell("unknown")
    }

    out.write_cell(
      if part.parent is some(parent) { wiki.pages[parts[parent].page].title } else { "" }
    )
    out.end_row()
  }

  out.take_text()
}
