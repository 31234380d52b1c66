// The faulty revisions that no rendering used, which may mean that the logs missed their harm.
import ./incident { Incident }

pub data Unused { template: Str, revision: Str }

pub fn Unused.warning(self) -> Text {
  "no rendering used faulty revision {@revision} of {@template} "
    + "(check its title, and where the renderings end)"
}

// Lists them once each, by template and then by revision.
pub fn unused_faults(assessed: Incident) -> List<Unused> {
  var unused = List<Unused>()
  for id, page in assessed.wiki.pages {
    for change in page.revisions.changes {
      revision = change.value
      if revision.is_faulty and not assessed.used_faults.has((id, revision.name)) {
        unused.push(Unused { template: page.title, revision: revision.name })
      }
    }
  }

  unused.sort_by(fault => (fault.template, fault.revision))
  unused.dedup()
  unused
}
