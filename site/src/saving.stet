// Keeps the progress in the browser. Every change to it is made here, and so is every notice of a
// failed save or a clash with another tab.
import json
import storage
import widgets/toasts
import ./merging { changes_lost, merged }
import ./progress { Progress }
import ./undoing { drop_old_histories }

const storage_key = "progress"
const clash = "The lesson had been changed in another tab"

// The slot's own notice wouldn't come back after Dismiss.
live slot = storage.slot(
  storage_key,
  Progress {},
  shows_notice: false,
  on.outside_change: drop_old_histories(@progress),
)

pub live progress: Progress = @slot.value
pub live is_unreadable = @slot.is_unreadable

// While some changes are unsaved, this is the save that they were made to.
var base: Progress? = none

// Makes the change to the newest save, together with any changes that are still unsaved. If it
// can't be saved it stays on the page, with a notice, and is saved along with a later one.
pub fn change<R: Owned>(make_change: pure fn(edit Progress) -> R) -> R {
  _ = catch_up()
  (before, answer) = try_to_save(make_change)
  settle(before)
  answer
}

// The same, for a change that answers none if the target's lesson isn't the one that the player
// saw. A tab that has been frozen may be showing an old one, and this brings it up to date.
pub fn change_lesson<R: Owned>(target: Str, make_change: pure fn(edit Progress) -> R?) -> R? {
  overruled = catch_up()
  (before, answer) = try_to_save(make_change)
  settle(before)

  // If the clash has cost the lesson unsaved changes, the player has just been told.
  if answer is none and not overruled.has(target) {
    toasts.show("{clash}. Here it is as it stands.")
  }

  answer
}

// Like `change`, but one that can't be saved is taken back, and the result is none. Otherwise it's
// the progress that the change was made to.
pub fn change_if_saved<E>(make_change: pure fn(edit Progress) fails E) -> Progress? fails E {
  _ = catch_up()
  (before, _) = try_to_save(it => make_change(edit it))
  is_saved = not @slot.has_failed
  if not is_saved { @slot.change(it => it = copy before) }
  settle(before)
  if is_saved { before } else { none }
}

// Once a save has failed, the slot neither hears other tabs nor saves over them until it's `set`.
// So this joins their work with ours, and returns the targets where ours gave way.
fn catch_up() -> List<Text> {
  earlier = copy @base else return []
  newest = read_save() else copy earlier
  joined = merged(earlier, @progress, newest)
  overruled = changes_lost(earlier, @progress, joined)
  @slot.set(joined)

  // If that wasn't saved either, our changes now stand on the newest save.
  @base = none
  settle(newest)

  if not overruled.is_empty() {
    toasts.show(
      "{clash}, so your unsaved changes to {overruled.join(" and ")} are gone.",
      duration: 15s,
    )
  }

  overruled
}

// It's none if the save is missing or can't be read, and then no other tab's work is in the way.
fn read_save() -> Progress? {
  json.try_decode<Progress>(try Storage.get(:local, storage_key))
}

// Returns the progress that the change was made to, and the change's own answer.
fn try_to_save<R: Owned, E>(make_change: pure fn(edit Progress) -> R fails E) -> (Progress, R)
    fails E {
  @slot.change(it => {
    newest = copy it
    (newest, make_change(edit it))
  })
}

// Brings the histories and the notice up to date, after a change that may not have been saved.
fn settle(made_to: Progress) {
  drop_old_histories(@progress)
  if @slot.has_failed {
    if @base is none { @base = made_to }
    warn()
  } else {
    @base = none
    warn.stop()
  }
}

// Unlike a plain toast, one with a button goes when its action is stopped.
action warn() {
  skip if running

  _ = await toasts.show_with_button(
    "Your changes couldn't be saved on this device.",
    "Dismiss",
    kind: :error,
    duration: 0s,
  )
}

// The page's toasts. They're drawn here so that saving.css can style `warn`'s.
pub view Notices() {
  <toasts.ToastList class="notices"/>
}
