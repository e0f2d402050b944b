// Joins changes that this tab couldn't save with whatever other tabs have saved since. `ours` is
// this tab's progress and `theirs` is the newest save, and both began as `base`.
import ./progress { Notes, Progress }

pub fn merged(base: Progress, ours: Progress, theirs: Progress) -> Progress {
  // A target is as this tab has it, unless another tab has saved a change to it.
  claim every target: Text {
    result.by_target.get(target)
      == if theirs.by_target.get(target) == base.by_target.get(target) {
        ours.by_target.get(target)
      } else {
        theirs.by_target.get(target)
      }
  }

  // Even the order is ours, if there's nothing to join it with.
  if theirs == base { return ours }

  var progress = theirs
  for target, notes in base.by_target {
    invariant every other: Text {
      progress.by_target.get(other)
        == if not _rest.has(other)
            and not ours.by_target.has(other)
            and theirs.by_target.get(other) == base.by_target.get(other) {
              none
            } else {
              theirs.by_target.get(other)
            }
    }

    if not ours.by_target.has(target) and theirs.by_target.get(target) == notes {
      progress.forget(target)
    }
  }

  for target, notes in ours.by_target {
    invariant every other: Text {
      progress.by_target.get(other)
        == if not _rest.has(other) and theirs.by_target.get(other) == base.by_target.get(other) {
          ours.by_target.get(other)
        } else {
          theirs.by_target.get(other)
        }
    }

    if theirs.by_target.get(target) == base.by_target.get(target) {
      progress.by_target[target] = notes
    }
  }

  progress
}

// The targets whose changes in this tab aren't in `kept`.
pub fn changes_lost(base: Progress, ours: Progress, kept: Progress) -> List<Text> {
  claim every target: Text {
    result.has(target)
      == (ours.by_target.get(target) != base.by_target.get(target)
        and ours.by_target.get(target) != kept.by_target.get(target))
  }

  removed = base.by_target.keys().filter(target => not ours.by_target.has(target))
  (ours.by_target.keys() + removed).filter(target => {
    notes: read Notes? = ours.by_target.get(target)
    notes != base.by_target.get(target) and notes != kept.by_target.get(target)
  })
}
