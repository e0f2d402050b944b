// Keeps the progress in the browser. A change that can't be saved stays on the page, with a notice,
// and is saved along with a later one.
import json
import storage
import widgets/toasts
import ./merging { changes_lost, merged }
import ./progress { Progress }

const storage_key = "progress"

pub helper saved_progress(on.outside_change) {
  // The slot's own notice wouldn't come back after Dismiss.
  live slot = storage.slot(
    storage_key,
    Progress {},
    shows_notice: false,
    on.outside_change: on.outside_change(),
  )

  pub live value = @slot.value
  pub live is_unreadable = @slot.is_unreadable
  pub live has_failed = @slot.has_failed

  // While some changes are unsaved, this is the save that they were made to.
  var base: Progress? = none

  // The targets whose unsaved changes gave way to another tab's, just before the latest change.
  pub var overruled: List<Text> = []

  // Makes the change to the newest save, together with any changes that are still unsaved.
  pub fn change<R: Owned, E>(make_change: pure fn(edit Progress) -> R fails E) -> R fails E {
    catch_up()
    (before, answer) = @slot.change(it => {
      newest = copy it
      (newest, make_change(edit it))
    })

    after_saving(@base else before)
    answer
  }

  // Takes back the latest change, which wasn't saved. `before` is what it was made to.
  pub fn take_back(before: Progress) {
    @slot.change(it => it = copy before)
    after_saving(@base else before)
  }

  // Once a save has failed, the slot neither hears other tabs nor saves over them until it's `set`.
  fn catch_up() {
    @overruled = []
    earlier = copy @base else return
    newest = read_save() else copy earlier
    progress = merged(earlier, @slot.value, newest)
    @overruled = changes_lost(earlier, @slot.value, progress)
    @slot.set(progress)
    after_saving(newest)
    on.outside_change()

    if not @overruled.is_empty() {
      toasts.show(
        "The lesson had been changed in another tab, so your unsaved changes to "
          + "{@overruled.join(" and ")} are gone.",
        duration: 15s,
      )
    }
  }

  fn after_saving(made_to: Progress) {
    if @slot.has_failed {
      @base = made_to
      warn()
    } else {
      @base = none
      warn.stop()
    }
  }
}

// It's none if the save is missing or can't be read, and then no other tab's work is in the way.
fn read_save() -> Progress? {
  json.try_decode<Progress>(try Storage.get(:local, storage_key))
}

// Unlike a plain toast, one with a button goes when its action is stopped.
action warn() {
  skip if running

  _ = await toasts.show_with_button(
    "Your changes couldn't be saved on this device.",
    "Dismiss",
    kind: :error,
    duration: 0s,
  )
}
