// The faulty revisions that no rendering used, which may mean that the logs missed their harm.
import ./damage { was_used }
import ./incident { Incident }

pub data Unused { template: Str, revision: Str }

spec fn names(unused: [Unused], title: Text, name: Text) -> Bool {
  any fault in unused { fault.template == title and fault.revision == name }
}

spec fn is_unused(incident: Incident, title: Text, name: Text) -> Bool {
  incident.wiki.find(title) is some(id)
    and incident.wiki.pages[id].had_fault(name)
    and not was_used(incident.wiki, id, name)
}

// Lists them once each, by template and then by revision.
pub fn unused_faults(incident: Incident) -> List<Unused> {
  // Each faulty revision either went into a rendering or is named, and never both.
  claim every title: Text, name: Text {
    names(result, title, name) == is_unused(incident, title, name)
  }

  claim every j in 0..result.size, i in 0..j {
    (result[i].template, result[i].revision) < (result[j].template, result[j].revision)
  }

  var unused = List<Unused>()
  for id, page in incident.wiki.pages {
    invariant every title: Text, name: Text {
      names(unused, title, name)
        == (is_unused(incident, title, name)
          and incident.wiki.find(title) is some(earlier)
          and earlier < id)
    }

    spec before = unused
    for done, change in page.revisions.changes {
      invariant every title: Text, name: Text {
        names(unused, title, name)
          == (names(before, title, name)
            or (title == page.title
              and not incident.used_faults.has((id, name))
              and any earlier in page.revisions.changes[..done] {
                earlier.value.is_faulty and earlier.value.name == name
              }))
      }

      revision = change.value
      if revision.is_faulty and not incident.used_faults.has((id, revision.name)) {
        unused.push(Unused { template: page.title, revision: revision.name })
      }
    }
  }

  unused.sort_by(fault => (fault.template, fault.revision))
  unused.dedup()
  unused
}
