// Works out what went into one rendering of a page, and which faults it carried.
import ./ids { PageId }
import ./wiki { Wiki }

// A page that went into a rendering. `parent` is the position of the part that included it, and is
// none for the rendered page itself. `depth` is how many inclusions lie between them.
pub data Part { page: PageId, parent: Size?, depth: ProofOnly<Int> }

// A faulty revision in a rendering. The chain leads from the rendered page to the revision's.
pub data Fault { revision: Text, chain: List<PageId> } where chain.size > 0

pub fn Fault.template(self) -> PageId { @chain[@chain.size - 1] }

pub spec fn includes(wiki: Wiki, page: Int, template: Int, moment: Moment) -> Bool {
  0 <= page < wiki.pages.size and wiki.pages[page].includes(template, moment)
}

// Whether the chain starts at `page`, and each of its pages included the next at that moment.
pub spec fn is_chain(wiki: Wiki, page: PageId, chain: [PageId], moment: Moment) -> Bool {
  chain.size > 0
    and chain[0] == page
    and every i in 1..chain.size { includes(wiki, chain[i - 1], chain[i], moment) }
}

// Whether the first part is `page`, and each of the others was included by an earlier one.
pub spec fn is_tree(wiki: Wiki, page: PageId, parts: [Part], moment: Moment) -> Bool {
  parts.size > 0
    and parts[0].page == page
    and parts[0].parent is none
    and parts[0].depth == 0
    and every i in 1..parts.size {
      parts[i].parent is some(parent)
        and parent < i
        and parts[i].depth == parts[parent].depth + 1
        and includes(wiki, parts[parent].page, parts[i].page, moment)
    }
}

pub spec fn lists(parts: [Part], page: Int) -> Bool {
  any part in parts { part.page == page }
}

pub spec fn lists_within(parts: [Part], page: Int, depth: Int) -> Bool {
  any part in parts { part.page == page and part.depth <= depth }
}

pub spec fn is_faulty(wiki: Wiki, page: Int, moment: Moment) -> Bool {
  0 <= page < wiki.pages.size and wiki.pages[page].is_faulty_at(moment)
}

// Whether any chain led from `page` to a faulty revision at that moment.
pub spec fn reaches_fault(wiki: Wiki, page: PageId, moment: Moment) -> Bool {
  any chain: List<PageId> {
    is_chain(wiki, page, chain, moment) and is_faulty(wiki, chain[chain.size - 1], moment)
  }
}

// Whether the chain leads from `page` to a page whose revision was the one named, and was faulty.
pub spec fn is_true_fault(wiki: Wiki, page: PageId, fault: Fault, moment: Moment) -> Bool {
  is_chain(wiki, page, fault.chain, moment)
    and is_faulty(wiki, fault.template(), moment)
    and wiki.pages[fault.template()].revisions.value_at(moment) is some(revision)
    and revision.name == fault.revision
}

// Whether these are all the faults that a rendering at this moment would use: each is true, none is
// missed whatever chain carried it, none has a shorter chain, and no template is named twice.
pub spec fn are_the_faults(wiki: Wiki, page: PageId, faults: [Fault], moment: Moment) -> Bool {
  (every fault in faults { is_true_fault(wiki, page, fault, moment) })
    and (every j in 0..faults.size, i in 0..j { faults[i].template() != faults[j].template() })
    and every chain: List<PageId> {
      if is_chain(wiki, page, chain, moment) and is_faulty(wiki, chain[chain.size - 1], moment) {
        any fault in faults {
          fault.template() == chain[chain.size - 1] and fault.chain.size <= chain.size
        }
      }
    }
}

// Whether a rendering of `page` at this moment would use this revision of the template, as a fault.
pub spec fn uses_fault(
  wiki: Wiki,
  page: PageId,
  moment: Moment,
  template: Int,
  name: Text,
) -> Bool {
  is_faulty(wiki, template, moment)
    and wiki.pages[template].revisions.value_at(moment) is some(revision)
    and revision.name == name
    and any chain: List<PageId> {
      is_chain(wiki, page, chain, moment) and chain[chain.size - 1] == template
    }
}

pub spec fn has_fault(faults: [Fault], template: Int, name: Text) -> Bool {
  any fault in faults { fault.template() == template and fault.revision == name }
}

pub proof fn the_faults_are_those_used(wiki: Wiki, page: PageId, faults: [Fault], moment: Moment) {
  require are_the_faults(wiki, page, faults, moment)
  claim every template: PageId, name: Text {
    has_fault(faults, template, name) == uses_fault(wiki, page, moment, template, name)
  }
}

// A mark for each page, which a search sets as it finds them, and clears before it returns. Using
// these again is much quicker than filling a new Set for each rendering.
pub type Marks { pub readonly is_found: List<Bool> }
  claim every is_found in @is_found { not is_found }

pub fn Marks.of(wiki: Wiki) -> Marks {
  claim result.are_for(wiki)

  Marks { is_found: List.filled(wiki.pages.size, false) }
}

pub spec fn Marks.are_for(self, wiki: Wiki) -> Bool { @is_found.size == wiki.pages.size }

// Lists the page and all that it included at that moment, directly or not. The search is breadth
// first, so each template is reached by its shortest chain.
pub fn parts_of(wiki: Wiki, page: PageId, moment: Moment, edit marks: Marks) -> List<Part> {
  claim marks.is_found.size == (old marks).is_found.size
  claim terminates  // Even if templates include each other.
  claim is_tree(wiki, page, result, moment)

  // Nothing that a part included is left out, or is more than one step deeper.
  claim every part in result, template: PageId {
    if includes(wiki, part.page, template, moment) {
      lists_within(result, template, part.depth + 1)
    }
  }

  // Nothing is listed twice.
  claim every i in 0..result.size, j in 0..i { result[i].page != result[j].page }

  var parts: List<Part> = [Part { page, parent: none, depth: proof_only(0) }]
  edit seen = marks.is_found
  seen[page] = true
  var next = 0
  while next < parts.size {
    decreases wiki.pages.size - next
    invariant every id, is_seen in seen { is_seen == lists(parts, id) }
    invariant is_tree(wiki, page, parts, moment)
    invariant every part in parts[..next] { part.page < wiki.pages.size }
    invariant every i in 0..parts.size, j in 0..i { parts[i].page != parts[j].page }

    // All that the parts before `next` included has been found. At the end, that's every part.
    invariant every i in 0..next, template: PageId {
      if includes(wiki, parts[i].page, template, moment) {
        lists_within(parts, template, parts[i].depth + 1)
      }
    }

    // Parts are found in order of depth.
    invariant every j in 0..parts.size, i in 0..j { parts[i].depth <= parts[j].depth }
    invariant every i, part in parts { 0 <= part.depth <= i }

    // None is more than one step deeper than the next, so what that includes keeps the order.
    invariant if next < parts.size {
      every part in parts { part.depth <= parts[next].depth + 1 }
    }

    inclusions = wiki.pages[parts[next].page].inclusions_around(moment)
    proof pigeonhole_in_range(parts[..next + 1], part => Int(part.page), 0, wiki.pages.size)
    for done, inclusion in inclusions {
      invariant every j in 0..parts.size, i in 0..j { parts[i].depth <= parts[j].depth }
      invariant every i, part in parts { 0 <= part.depth <= i }
      invariant if next < parts.size {
        every part in parts { part.depth <= parts[next].depth + 1 }
      }

      invariant every earlier in inclusions[..done] {
        if earlier.during.covers(moment) { lists(parts, earlier.template) }
      }

      if inclusion.during.covers(moment) and not seen[inclusion.template] {
        seen[inclusion.template] = true
        parts.push(Part {
          page: inclusion.template,
          parent: next,
          depth: proof_only(parts[next].depth + 1),
        })
      }
    }

    next += 1
  }

  for done, part in parts {
    invariant every id, is_seen in seen {
      if is_seen { lists(parts[done..], id) }
    }

    seen[part.page] = false
  }

  parts
}

fn chain_to(parts: [Part], index: Size) -> List<PageId> {
  require index < parts.size
  claim result.size > 0 and result[result.size - 1] == parts[index].page
  claim every wiki: Wiki, page: PageId, moment: Moment {
    if is_tree(wiki, page, parts, moment) {
      is_chain(wiki, page, result, moment) and result.size == parts[index].depth + 1
    }
  }

  var chain: List<PageId> = [parts[index].page], at = index
  while parts[at].parent is some(parent) {
    invariant at < parts.size and chain[chain.size - 1] == parts[at].page
    invariant every wiki: Wiki, page: PageId, moment: Moment {
      if is_tree(wiki, page, parts, moment) {
        chain.size + parts[at].depth == parts[index].depth + 1
          and every i in 1..chain.size { includes(wiki, chain[i], chain[i - 1], moment) }
      }
    }

    chain.push(parts[parent].page)
    at = parent
  }

  chain.reversed()
}

// Returns one fault for each faulty revision that a rendering at this moment used, nearest first.
pub fn find_faults(wiki: Wiki, page: PageId, moment: Moment, edit marks: Marks) -> List<Fault> {
  proved require marks.are_for(wiki)
  claim marks.are_for(wiki)
  claim are_the_faults(wiki, page, result, moment)
  claim result.is_empty() == not reaches_fault(wiki, page, moment)

  parts = parts_of(wiki, page, moment, edit marks)
  var faults = List<Fault>()
  for index, part in parts {
    invariant every fault in faults { is_true_fault(wiki, page, fault, moment) }
    invariant every fault in faults { lists(parts[..index], fault.template()) }
    invariant every earlier in parts[..index] {
      if is_faulty(wiki, earlier.page, moment) {
        any fault in faults {
          fault.template() == earlier.page and fault.chain.size == earlier.depth + 1
        }
      }
    }

    if wiki.pages[part.page].revisions.value_at(moment) is some(revision) and revision.is_faulty {
      faults.push(Fault { revision: revision.name, chain: chain_to(parts, index) })
    }
  }

  // A chain can't leave the parts, since they have all that their members included.
  prove every chain: List<PageId> {
    if is_chain(wiki, page, chain, moment) {
      lists_within(parts, chain[chain.size - 1], chain.size - 1)
    }
  }

  faults
}

// Only claims use this, to name the very chains that `find_faults` picks. Each search leaves its
// marks as new, so any search for the same rendering gives this answer.
pub fn faults_with_new_marks(wiki: Wiki, page: PageId, moment: Moment) -> List<Fault> {
  var marks = Marks.of(wiki)
  find_faults(wiki, page, moment, edit marks)
}
