# Coaching the Typing Monkey

A puzzle in a web page. The monkey remembers only which letter tends to follow which. Choose eight
practice words to shape its habits, so that it can type a sentence that it has never seen.

- **Click words** to add them or take them out. Point at one to see what it would do to the odds.
- **Swap a word** into a full lesson: click it to pick it up, and then click the card to drop. Each
  card shows the odds that it would give. Cancel or Escape puts the word down.
- **Undo and Redo** any change to a lesson, with the buttons, or Ctrl+Z and Ctrl+Shift+Z (or Cmd).
- **Click an arrow** under the target to list the words that teach that pair, or a key in the web
  to see what follows it. If you're stuck, ask the old coach.
- **Set the monkey typing.** It hammers out pages, with near misses highlighted, until it gets there.
- **Earn three bananas** on each of nine targets, or write your own and send its address to a friend.
- **Edit a sentence of your own** in Targets, to fix a typo or try a variation, and keep its words.

It's written in Stet, whose pages are experimental, and it has been tried only in Chromium.

    stet run --watch    # serves it at http://127.0.0.1:8080, and needs Node 22.15 or later
    stet test           # a few of the tests need Chromium, as do those that --scripts adds
    stet prove
    stet release        # writes the site to site/dist

## Limits

- The last target is hard. With the coach's lesson, TO BE OR NOT TO BE is about 1 in 73.6 million,
  so a hit takes over twelve minutes on average. A sentence of your own can take years, and none is
  refused for its odds.
- The word list is fixed, and a sentence that no eight of its words can teach is refused. HAPPY
  BIRTHDAY TO YOU is one.
- The list of words to mask can't be complete. It's short and in English, and the monkey can still
  type a rude word that isn't on it, or one inside a longer word.
- A browser that's killed can lose its last minute of saves, and of two tabs that save in the same
  instant, one may lose.
- A tab that sleeps while another changes a lesson and then puts it back exactly, or removes an
  untaught sentence and writes it again, can't tell, and keeps that target's history.
- Damage that leaves a save readable, such as a misspelled word or field, gets no notice. Whatever
  isn't recognized is left out.
- The wait that's shown is for a tab in front. One in the background takes about twenty times as
  long.
- A Stop that's pressed just after a hit starts a new run, and the hit's page is gone.
- Opening another target throws the monkey's pages and tally away, without a warning.
- A hint can make the odds worse, and doesn't say so. Further hints do reach the coach's odds.
- The odds and the next banana's goal can show the same rounded figure, while the exact odds fall
  short.
- An edit can put the best lesson out of reach, and for good if it takes one of its words.
- A double click on Edit can leave the focus on the next sentence's link, so that what's typed is
  lost.
- Back can still reach the old wording of a sentence that was edited from another target's page. It
  shows with an empty lesson.

## Swapping and Undo

- One lesson is better than another if its exact odds are higher or, where both are impossible, if
  it has fewer missing pairs. So two can show the same rounded figure, and one still be worse.
- With a full lesson, pointing at or focusing another word forecasts its best swap, even if that's
  worse than the present lesson. Of swaps that tie, the best drops the earliest word.
- Picking a word up changes and saves nothing. Each card then says what swapping it would give, and
  whether that's better, the same or worse, and the best is marked.
- Picking a word up moves the keyboard's focus to the cards' heading. From there, Cancel or Escape
  takes it back to the word on the list.
- The new word takes the old one's place in the order. So does the word in the coach's swap.
- Cancel, Escape, clicking the word in hand, or any change of lesson or target puts the word down.
  Searching doesn't. Clicking another word on the list picks that up, or takes it out of the lesson.
- Adding, taking out, swapping, taking a hint, Clear and "Restore my best" are one step each, and a
  new step discards what could have been redone. An undo or a redo is saved like any other change.
- Each target has its own history, of its last 1,000 steps. It lasts until a reload, until another
  tab changes that target's lesson, or until the sentence is edited or removed.
- The keys for Undo and Redo do nothing to the lesson in a text box, or while a dialog is open.

## Editing a sentence

- In Targets, each sentence of your own has Edit beside Remove. It shows the sentence in a text box,
  one at a time. Save or Enter makes the edit. Cancel, or closing Targets, as Escape does, changes
  nothing.
- The text is tidied and checked like a new sentence. If it tidies to the same sentence, the edit
  just ends. Targets stays open, and the history is kept.
- The new wording takes the old one's place on the list, and the page plays it, with fresh pages. If
  the page was playing the old wording, the new address replaces the old one, so Back skips it.
- The lesson and the best lesson come along, in their order, and are judged by the new wording. If
  the lesson now beats the best one, it becomes the best. A best lesson that's no longer eight words
  that make the target possible is kept, but "Restore my best" doesn't offer it.
- An edit isn't a step for Undo, and the edited sentence starts with no history.
- The edit is made to the newest save. Another tab that's playing the old wording stays there, with
  an empty lesson.

The ticket left these open:

- A target's own words are always forbidden. So a practice word that's in the new wording is taken
  out of both lessons, and the page says which. Editing back doesn't return it.
- An edit is refused if the new wording is already on the list, as a built-in target or one of your
  own, since that target's lessons would be overwritten.
- It's refused if another tab has removed or edited the sentence in the meantime.
- It's refused if the browser won't save it, since it wouldn't survive a reload.
- Each refusal says why, keeps your text in the box and changes nothing.

## When the browser won't save

- A change that can't be saved stays on the page, and brings up "Your changes couldn't be saved on
  this device.", even after Dismiss. The notice goes once everything is saved.
- Once there's room, the tab's next change saves all of its work, beside what other tabs have saved.
  It doesn't show their changes until it next tries to save.
- If another tab has changed the same target, the saved one wins, with both of its lessons, and the
  page names that target. A click that was made on the old lesson is refused.
- If the save has been cleared or damaged in the meantime, the tab saves all that it has.

## The rules, and how each is kept

The proofs are about the game's rules. Three things are only tested, for every rule below: what the
page draws, that each control uses the right rule on the right lesson, and that a change gets saved
in the browser. Unless it says otherwise, a proof shows that an answer is right, and doesn't rule
out a crash or an endless loop.

**Each next-letter chance comes exactly from the pair counts, starts and ends included.**
- Proved: a chance is the number of times that the pair was practiced, out of all the pairs that
  begin with the same key. The web has one arrow for each pair that was practiced or is in the
  target, and no other. Each has the right chance, and is rightly called wanted, missing, a wrong
  turn or harmless. Practicing a harmless pair can't change the odds.
- Only tested: that a thicker arrow is a likelier step, and where it runs.

**The monkey types by those chances.**
- Proved: each try is typed by the habits of the whole lesson, has as many words as the target, and
  uses only practiced pairs. Each key is one draw from a list that has just the pair counts of the
  key before, and no draw or try is thrown away. A monkey with a practice word always has a next
  key, so typing a try never crashes. It never scores a hit on a target that's called impossible.
- Only tested: that the draws are even and independent, so that steps and whole sentences turn up as
  often as their odds say, and that each run has a new seed. Only chance ends a word, so there's no
  proof that a try ends.
- Checked on every call: that the monkey isn't set typing with no words.

**The odds are an exact fraction, and zero always names a missing pair.**
- Proved: the odds equal the product of the chances along the target, and are above zero and at most
  one whenever every pair was practiced. Otherwise they name exactly the pairs that are missing, each
  once. Putting commas in a number loses or changes no digit.
- Checked on every call: that reducing the fraction divides it exactly.
- Only tested: that it ends in lowest terms, where the commas go, and the rounded figures, such as
  "about 1 in 5,444".

**The wait comes from the exact odds of the lesson on screen.**
- Proved: before it's rounded, the wait is exactly the average number of tries at 100,000 a second,
  in the largest unit of which there's at least one. It's under a minute just when it's below 60
  seconds, and a target is a long shot just when its coach's wait is an hour or more.
- Only tested: how long each unit is, the rounding and the wording.
- Neither proved nor tested: that the monkey keeps up that speed. It was measured at about 86,000
  tries a second, and 5,000 in a background tab, so the real wait is longer.

**A lesson has at most eight different words from the list, and none of the target's own.**
- Proved: that holds of every lesson, including one that's read from a save, and the target's words
  are just the parts between its spaces. Any other word on the list is offered, and is accepted while
  there's room. Adding or taking out a word leaves the rest as they were. A lesson that's made from
  a list of words has the first eight different ones that are allowed.
- Only tested: the order of the words on offer, and searching them.

**Every target can be made possible within eight words.**
- Checked on every call: before a target is played, that the old coach has eight allowed words that
  make it possible.
- Proved: no target gets round that check, and any eight such words pass it. A sentence that's
  accepted is played as it was tidied. A pair is called unteachable only if no allowed word has it,
  and "No eight words on the list can teach it" is said only when that's true.
- Only tested: that the nine built-in targets pass the check, tidying a sentence, and refusing one
  for its length or its characters. The coach's lesson may not be the best there is.

**Bananas are earned against the coach's real odds, and are kept.**
- Proved: a lesson earns one banana just when it has eight words and makes the target possible, two
  when it also has a tenth of the coach's exact chance, and three when it has half.
- Proved: a target's bananas are those of its best lesson. A lesson *beats* the best one, and takes
  its place, just when it earns a banana and the best one earns none or has lower odds. So a lesson
  of fewer than eight words never becomes the best, however good its odds.
- Proved: a change to a lesson is recorded exactly, costs no banana and leaves other targets alone.
  It's refused just when the saved lesson isn't the one that it was made from. A hint brings in one
  of the coach's words, and drops none of them.
- Only tested: the total of bananas, and that eight hints at most lead to a lesson as good as the
  coach's.

**A swap gives what was forecast, and no other swap of that word beats the best.**
- Proved: a word that the lesson could take has one swap for each card, with the new word in that
  card's place and the rest as they were. Its odds are that lesson's exact odds, or its true number
  of missing pairs, and it's called better or worse just when it is. No swap is better than the best,
  and every earlier one is worse. The coach's swap keeps the order too.
- Only tested: that each card shows its own swap and makes it, the wording of the figures, picking a
  word up and putting it down, the keyboard, touch, and what's in view.

**Undo and Redo are exact, and lose nothing that was earned.**
- Proved: undoing a step that was just made gives the lesson before it, in its order. At any depth,
  an undo and then a redo end where they began, and so do a redo and then an undo. No step, undo or
  redo touches another target, costs a banana, or replaces the best lesson with one that doesn't beat
  it. A new step leaves nothing to redo. An undo or a redo is made just when there's one to make and
  the target's saved lessons are as this tab left them. So it never overwrites a different lesson or
  brings back a sentence.
- Only tested: that a run of undos goes back through the steps in order, for 1,000 of them, that each
  control makes one step, that a history is forgotten when it should be, and the keys.

**Removing a sentence changes no other target.**
- Proved: the sentence and both of its lessons are forgotten, and every other target keeps its
  lesson, its best lesson, its bananas and its place. It goes without a question just when neither
  lesson has a word. Otherwise nothing changes until the player says yes.
- Only tested: that the question and the removal are about the sentence that was pressed, that the
  removal is made to the newest save, so that another tab's work is kept, that only your own
  sentences have the button, and the move to THE CAT SAT.

**An edit is made whole or not at all, and changes no other target.**
- Proved: the new wording takes the old one's place on the list. Each lesson keeps its words in
  order, apart from the new wording's own, and the lesson becomes the best just when it beats it
  under the new wording. Every other target keeps both of its lessons, its bananas and its place.
  The rules refuse an edit just when the sentence has gone or the new wording is taken, and then
  nothing changes.
- Only tested: that a built-in target's wording counts as taken, that the edit is made to the newest
  save and survives a reload, taking it back if the browser won't save it, the histories, the note
  of lost words, the keyboard and touch, and that the odds, arrows and hints then shown are the new
  wording's.
- Not promised: the edited sentence's own bananas. The new wording may earn fewer, or none.

**A change that the page shows is either saved, or the page says that it isn't.**
- Proved: when unsaved work is joined with a newer save, each target that another tab has changed is
  as that tab left it, and every other is as this tab has it. The targets that are named as lost are
  just those whose unsaved changes weren't kept.
- Only tested: that the right saves are joined, the order of the sentences, and the notices. One
  test draws runs of changes while the storage fills and empties and another tab saves.

**A save that can't be read gets a notice.** That's only tested.

**The pages show the hits and near misses.**
- Proved: a try is marked as a hit just when it's the target, and as a near miss just when the fewest
  slips that explain it are within the limit. Each try adds to the tally by its mark. The page has
  the latest tries in order, and the closest calls are all near misses.
- Only tested: that those calls are the closest, which keys of a near miss are highlighted, stopping
  and starting, and that the pages start over when the lesson changes.

**Slurs and obscenities are masked, and that changes only what's shown.**
- Proved: of a try's words, one that's on the list and isn't a word of the target becomes a * for
  each letter, and every other stays as it was typed. So no listed word is left, but the target's.
  The proofs above, of the chances, odds, hits and near misses, are about the real letters.
- Only tested: that the paper and the closest calls show those words, and that a masked near miss
  has its slips marked in the right places.

**The page can be read with a large font.** With the browser's font from 16 to 24, in a window from
375 to 1,920 pixels wide, the web is at least 280 wide and the page doesn't scroll sideways. A
larger font needs a wider window for each column. That's only tested, by test/large_fonts.mjs.

**The page can be read in high contrast, dark or light.** A near miss has the system's marking
color, and a hit is inverted. A chosen word has a thick border, and one in hand a dashed one. Under
a word, a wanted pair is thick, a wrong turn thin and a harmless pair dotted. That's only tested, on
screenshots with Chromium's emulated forced colors, by test/high_contrast.mjs.

**How the page is tested.** Tests read back its figures and compare them with ones worked out by
hand. model.tests also compares the steps, missing pairs, fraction, wait, arrows, bananas and swaps
with a plain model of the spec, for each built-in target and for some extreme ones, and the save and
the page after each of a run of edits.

## Choices where the brief is silent

- One *try* is as many words as the target has, and the odds are those of one try being exactly
  right, down to the end of its last word.
- The odds show, and the monkey can type, with fewer than eight words. Only a full eight earn
  bananas: one for making the target possible, two for a tenth of the coach's chance, three for half.
- Only the target's exact words are forbidden, so THEM may be practiced for THE CAT SAT.
- A near miss has at most one key wrong, extra or left out for every four of the target's, rounded
  up. On the rest of the page, a right word in the right place is bold.
- The words that are masked are in site/src/masked_words.txt. Only whole words match. Two closest
  calls may look the same, if they differ only in a masked word.
- A target of your own has up to 24 letters and spaces. Punctuation is dropped, but these signs,
  which stand for words, are refused in a new sentence, an edit or a link: & @ # %, their full-width
  forms ＆ ＠ ＃ ％, their small forms ﹠ ﹫ ﹟ ﹪, and § ¶ ‰. So are digits, symbols such as + and $,
  and letters outside A to Z.
- The sentences that you write, and each target's lesson and best lesson, are saved in the browser.
  The monkey's pages aren't, and they start over when the lesson changes.
- A tab that has slept through a change to its lesson refuses one click, and shows the newer lesson.
- The average number of tries comes with the wait at 100,000 tries a second, in the largest of
  minutes, hours, days and years (of 365 days) of which there's at least one. The meter ends at "a
  long shot" in place of "plausible" if the wait with the coach's lesson is an hour or more.
- While the save can't be read, the page says so at the top, and starts afresh. When new progress is
  saved the notice goes, and the old text is set aside in the browser's storage as "progress.unread".
  A tab that was already open shows the notice too, but keeps what it had, and saves that at its
  next change.
- A sentence of your own can be removed from Targets, which forgets it and both of its lessons. The
  page asks first if either has a word, and moves to THE CAT SAT if that sentence was being played.
  Another tab that's playing it stays there, with an empty lesson.

## The code

It's all in site/src, but for the scripts in test/, which drive Chromium with settings that Stet's
page tests don't have. The files in the first three rows have no vars or views.

| For | Files |
|-|-|
| The rules | pairs, habits, fraction, odds, lesson, word_list, puzzle, monkey |
| The game round them | search, cover, targets, advice, swaps, progress, merging, history, rewording, proofreading, manuscript, waiting |
| What to show | route, shelves, meter, point, web_layout, wording, remarks, masking |
| The state | game, saving, typing |
| The views | app, target_keys, tray, word_bank, word_card, web, scoreboard, typing_room, paper, picker, help, drawings |

The page uses Stet's look, dialogs, toasts, tooltips, shortcuts, icons and extra/undo. It leaves out
the combobox and its MultiSelect, since the game is to compare many words at a glance while watching
the web, which a list that pops up would cover. It leaves out extra/zoomable, since the web always
fits its panel, and extra/data_table, since nothing here is a table.
