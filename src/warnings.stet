// The warnings about logs that were accepted, but may not tell the whole story.
import ./logs { Outline }
import ./unused { Unused }

// Words each warning. Their order is a rule, which README.md gives:
// 1. the logs that may be cut off, in the order that they were read;
// 2. a log of views that may have its counts under another name;
// 3. the unused faulty revisions, in the order that `unused_faults` lists them.
pub fn each_warning(outlines: [Outline], unused: [Unused], say: fn(Str)) {
  for log in outlines {
    if not log.ends_with_line_break {
      say("{log.name} doesn't end with a line break, so it may be cut off")
    }
  }

  for log in outlines {
    if log.missing_columns.has("count") and not log.ignored_columns.is_empty() {
      names = log.ignored_columns.map(name => "\"{name}\"").join(", ")
      say("{log.name} has no column called count, so each row is one view. Ignored: {names}")
    }
  }

  for fault in unused {
    say(
      "no rendering used faulty revision {fault.revision} of {fault.template} "
        + "(check its title, and where the renderings end)"
    )
  }
}
