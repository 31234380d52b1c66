// What's left to do for a page when the logs end.
import ./chains { Fault, Marks, are_the_faults, find_faults, reaches_fault }
import ./damage { was_last_rendered_faulty }
import ./ids { PageId }
import ./incident { Incident }

pub type Refresh =
  | not_needed
  | would_mend
  | blocked  // The page is broken, and rendering it again would use a faulty revision.

pub data Advice { refresh: Refresh, blocked_by: List<Fault> = [] }

// Says whether the page is still broken when the logs end, and whether a refresh then would help.
pub fn advice_for(incident: Incident, page: PageId, edit marks: Marks) -> Advice {
  proved require marks.are_for(incident.wiki)
  claim marks.are_for(incident.wiki)
  claim (result.refresh is :not_needed) == not was_last_rendered_faulty(incident.wiki, page)
  claim if result.refresh is :would_mend {
    incident.ends_at is some(end) and not reaches_fault(incident.wiki, page, end)
  }

  claim (result.refresh is :blocked) == (result.blocked_by.size > 0)
  claim if result.refresh is :blocked {
    incident.ends_at is some(end) and are_the_faults(incident.wiki, page, result.blocked_by, end)
  }

  if not incident.spells[page].is_ongoing() { return Advice { refresh: :not_needed } }
  now = incident.ends_at else panic("the logs have this page's rendering")
  blocked_by = find_faults(incident.wiki, page, now, edit marks)
  Advice { refresh: if blocked_by.is_empty() { :would_mend } else { :blocked }, blocked_by }
}
