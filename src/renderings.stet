// Goes through a page's logged renderings, finds the faults in each, and replays them into spells.
import ./chains {
  Marks, are_the_faults, faults_with_new_marks, find_faults, has_fault, reaches_fault,
  the_faults_are_those_used, uses_fault,
}
import ./damage { was_broken, was_last_rendered_faulty, was_used_by }
import ./ids { PageId }
import ./periods { Tally }
import ./replay { Rendering, Replay, is_broken }
import ./spells { Spells, any_covers, is_current }
import ./top { ChainPolicy }
import ./wiki { Wiki }

// Adds the faulty revisions that the page's renderings used to `used_faults`.
pub fn replay_page(
  wiki: Wiki,
  page: PageId,
  policy: ChainPolicy,
  edit marks: Marks,
  edit used_faults: Set<(PageId, Text)>,
) -> Spells {
  proved require marks.are_for(wiki)
  claim marks.are_for(wiki)
  claim are_true_spells(wiki, page, result)
  claim have_true_faults(wiki, page, result)
  claim leave_out_no_rendering(wiki, page, result)
  claim result.views == Tally {} and every spell in result.list { spell.has_no_views() }
  claim every template: PageId, name: Text {
    used_faults.has((template, name))
      == ((old used_faults).has((template, name)) or was_used_by(wiki, page, template, name))
  }

  times = wiki.pages[page].rendered_at
  var replay = Replay.new(policy)
  for done, at in times {
    invariant replay.renderings.size == done
    invariant every i, rendering in replay.renderings {
      rendering.at == times[i]
        and are_the_faults(wiki, page, rendering.faults, rendering.at)
        and rendering.faults == faults_with_new_marks(wiki, page, rendering.at)
        and rendering.is_faulty() == reaches_fault(wiki, page, rendering.at)
    }

    invariant every template: PageId, name: Text {
      used_faults.has((template, name))
        == ((old used_faults).has((template, name))
          or any earlier in times[..done] { uses_fault(wiki, page, earlier, template, name) })
    }

    faults = find_faults(wiki, page, at, edit marks)
    spec used_before = used_faults
    if faults != replay.latest_faults {
      for fault in faults { used_faults.add((fault.template(), fault.revision)) }
    }

    // Faults that haven't changed were added before, so either way just this rendering's are new.
    proof the_faults_are_those_used(wiki, page, faults, at)
    prove every template: PageId, name: Text {
      used_faults.has((template, name))
        == (used_before.has((template, name)) or has_fault(faults, template, name))
    }

    replay.add(Rendering { at, faults })
  }

  prove every moment: Moment {
    is_broken(replay.renderings, moment) == was_broken(wiki, page, moment)
  }

  replay.finish()
}

// The rest is the terms that those claims use.

pub spec fn are_true_spells(wiki: Wiki, page: PageId, spells: Spells) -> Bool {
  spells.is_ongoing() == was_last_rendered_faulty(wiki, page) and every moment: Moment {
    any_covers(spells.list, moment) == was_broken(wiki, page, moment)
  }
}

// Whether each stage is one of the page's renderings, and names just the faults that it used.
pub spec fn have_true_faults(wiki: Wiki, page: PageId, spells: Spells) -> Bool {
  page < wiki.pages.size and every spell in spells.list, stage in spell.stages {
    wiki.pages[page].rendered_at.has(stage.at)
      and are_the_faults(wiki, page, stage.faults, stage.at)
      and stage.faults == faults_with_new_marks(wiki, page, stage.at)
  }
}

// Whether each faulty rendering, even one that isn't a stage, used just the faults of the latest
// stage.
pub spec fn leave_out_no_rendering(wiki: Wiki, page: PageId, spells: Spells) -> Bool {
  page < wiki.pages.size and every at in wiki.pages[page].rendered_at {
    if reaches_fault(wiki, page, at) {
      any spell in spells.list, stage in spell.stages {
        spell.during.covers(at)
          and is_current(spell, stage, at)
          and are_the_faults(wiki, page, stage.faults, at)
      }
    }
  }
}
