// The overrides that an edit takes away, which the planner has to be told of.
part of study

// An override was chosen for one line, so it goes when that line is merged or split.
fn Study.drop_stale_overrides(edit self) {
  keys = @line_keys()
  @overrides.retain((key, _) => keys.has(key))
}

// The overridden lines that a change has merged, split or removed.
pub fn dropped_lines(was: Study, now: Study) -> List<LineKey> {
  kept = now.line_keys()
  was.line_keys().filter(key => was.overrides.has(key) and not kept.has(key))
}

// Each override is still in force on its line, or else it's gone and that line is named. No other
// line is.
pub spec fn names_lost_overrides(was: Study, now: Study) -> Bool {
  (every key in was.line_keys() {
    if was.overrides.get(key) is some(chosen) {
      (now.line_keys().has(key) and now.overrides.get(key) == chosen)
        or dropped_lines(was, now).has(key)
    }
  })
    and every key in dropped_lines(was, now) {
      was.overrides.has(key) and not now.overrides.has(key)
    }
}
