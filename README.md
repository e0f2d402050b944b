# Coaching the Typing Monkey

This is a puzzle in a web page, about how small chances multiply. A monkey remembers only which
letter tends to follow which. You choose eight practice words to shape its habits, so that it can
type a sentence that it has never seen. There are nine such targets, with three bananas to earn on
each, and you can write your own and send its address to a friend.

## Running it

It's written in Stet, whose pages are experimental, and it has been tried only in Chromium.

    stet run --watch       # serves it at http://127.0.0.1:8080, and needs Node 22.15 or later
    stet test --scripts    # runs the tests, some of which need Chromium
    stet prove             # proves the claims
    stet release           # writes the site to site/dist

## A first game

1. Open the page. The target is THE CAT SAT, and the odds are "Impossible", since the monkey hasn't
   seen any of the ten pairs that it needs, such as T→H, or E→end for a word that ends in E.
2. Click THAT, CAKE and SAME in the word list. A web of arrows shows the habits forming. Only H→E
   is still missing.
3. Click THEM. The odds are now exactly 1/11,664, which is the product of the chances that are
   shown under the target.
4. Click BAT, CAME, HEAT and SAFE. The odds are exactly 9/49,000, or about 1 in 5,444. That matches
   the old coach, and earns all three bananas.
5. Press "Set the monkey typing". It hammers out pages with its near misses highlighted, and stops
   at a page that has THE CAT SAT. The number of tries is up to chance.

Press "Next target" to go on. Point at a word to see what it would do, and click it again to take it
out. Click an arrow under the target to list the words that teach that pair, or a key in the web to
see what follows it. If you're stuck, press "Ask the old coach".

## The rules, and which are proved

The arithmetic of the game is proved for every input: the chances, the odds, the bananas and the
swaps. So is most of what a step, an undo, an edit or a removal does to your lessons. Three things
are only tested, for every rule below: what the page draws, that each control uses the right rule on
the right lesson, and that a change reaches the browser's storage. Unless it says otherwise, a proof
shows that an answer is right, and doesn't rule out a crash or an endless loop.

### Lessons

A *lesson* is the practice words for one target. With fewer than eight, the odds still show and the
monkey can still type.

- **Proved.** A lesson has at most eight different words from the list, and none of the target's
  own, which are the parts between its spaces. Any other word on the list, such as THEM for THE CAT
  SAT, is offered, and is accepted while there's room. Adding or taking out a word leaves the rest
  as they were. A lesson that's made from a list of words, as a saved one is, has the first eight
  different ones that are allowed.
- **Only tested.** The words with the most of the target's pairs come first, and can be searched.

### Chances and odds

One *try* is as many words as the target has. The *odds* are those of one try being exactly right,
down to the end of its last word.

- **Proved.** A pair's chance is the number of times that it was practiced, out of all the pairs
  that begin with the same key, with starts and ends included. If all of the target's pairs were
  practiced, the odds are the product of their chances, above zero and at most one. Otherwise they
  name exactly the missing pairs, each once. Putting commas in a number loses or changes no digit.
- **Proved.** The web has one arrow for each pair that was practiced or is in the target, and no
  other. Each has the right chance, and is rightly called wanted, missing, a wrong turn or harmless.
  Practicing a harmless pair can't change the odds.
- **Checked on every call.** Reducing the fraction divides it exactly.
- **Only tested.** The fraction ends in lowest terms, its commas are in the right places, and the
  rounded figure is right. Each arrow runs between its two keys, and a thicker one is likelier.

### Targets

- **Checked on every call.** Before a target is played, the old coach has eight allowed words that
  make it possible. They may not be the best lesson there is.
- **Proved.** No target gets round that check, and any eight such words pass it. A sentence that's
  accepted is played as it was tidied. A pair is called unteachable only if no allowed word has it,
  and "No eight words on the list can teach it" is said only when that's true.
- **Only tested.** The nine built-in targets pass the check. A sentence of your own is tidied into
  capitals with no punctuation, and can have up to 24 letters and spaces. A new sentence, an edit or
  a link is refused if it has a digit, a symbol such as + or $, a letter outside A to Z, or one of
  these signs that stand for words: & @ # % ＆ ＠ ＃ ％ ﹠ ﹫ ﹟ ﹪ § ¶ ‰.

### Bananas and hints

- **Proved.** A lesson earns one banana just when it has eight words and makes the target possible,
  two when it also has a tenth of the coach's exact chance, and three when it has half.
- **Proved.** A target's bananas are those of its *best lesson*. A lesson *beats* the best one, and
  takes its place, just when it earns a banana and the best one earns none or has lower odds. So a
  lesson of fewer than eight words never becomes the best, however good its odds.
- **Proved.** A hint brings in one of the coach's words, and drops none of them. If it's a swap, the
  new word takes the old one's place.
- **Only tested.** Eight hints at most lead to a lesson as good as the coach's. "Restore my best" is
  offered when the best lesson beats the present one. The total adds up the built-in targets.

### Swapping a word

When the lesson is full, click another word to pick it up, and then click the card that it's to
replace. One lesson is *better* than another if its exact odds are higher or, where both are
impossible, if it has fewer missing pairs. So two can show the same rounded figure, and one still be
worse.

- **Proved.** A word that the lesson could take has one swap for each card, with the new word in
  that card's place and the rest as they were. The swap has that lesson's exact odds, or its true
  number of missing pairs, and is called better or worse just when it is. No swap is better than the
  best one, and of those that tie, the best drops the earliest word.
- **Only tested.** Pointing at a word or focusing it forecasts its best swap, even if that's worse
  than the present lesson. Picking it up changes and saves nothing. Each card then shows its own
  swap, the best is marked, and the cards come into view with the focus on their heading.
- **Only tested.** Cancel, Escape, clicking the word in hand, or any change of lesson or target puts
  it down, but searching doesn't. From the cards, Cancel or Escape takes the focus back to the word.
  Clicking another word on the list picks that up, or takes it out of the lesson.

### Undo and Redo

Use the buttons, or Ctrl+Z and Ctrl+Shift+Z, or the same with Cmd.

- **Proved.** A step is recorded exactly, and leaves nothing to redo. Undoing a step that was just
  made gives the lesson before it, in its order. At any depth, an undo and then a redo end where
  they began, and so do a redo and then an undo. No step, undo or redo touches another target, costs
  a banana, or replaces the best lesson with one that doesn't beat it.
- **Only tested.** Adding, taking out, swapping, taking a hint, Clear and "Restore my best" are one
  step each. Each target has its own history, which goes back in order through its last 1,000 steps.
  It lasts until a reload, until another tab changes that lesson, or until the sentence is edited or
  removed. The keys leave the lesson alone in a text box, or while a dialog is open.

### The monkey's typing

A *near miss* has at most one key wrong, extra or left out for every four of the target's, rounded
up.

- **Proved.** Each try is typed by the habits of the whole lesson, has as many words as the target,
  and uses only practiced pairs. Each key is one draw from a list that has just the pair counts of
  the key before, and no draw or try is thrown away. A monkey with a practice word always has a next
  key, so typing a try never crashes. It never scores a hit on a target that's called impossible.
- **Proved.** A try is marked as a hit just when it's the target, and as a near miss just when the
  fewest slips that explain it are within the limit. Each try adds to the tally by its mark. The
  page has the latest tries in order, and the closest calls are all near misses.
- **Checked on every call.** The monkey isn't set typing with no words.
- **Only tested.** The draws are even and independent, so steps and sentences turn up as often as
  their odds say, and each run has a new seed. Only chance ends a word, so there's no proof that a
  try ends. The closest calls are the closest, and a near miss has its slips highlighted. In any
  other try, a right word in the right place is bold. The monkey can be stopped and started, and its
  pages start over when the lesson changes.

Slurs and obscenities are masked, which changes only what's shown. The proofs above are about the
real letters.

- **Proved.** A whole word that's in site/src/masked_words.txt, and isn't a word of the target,
  becomes a * for each letter. Every other word stays as it was typed.
- **Only tested.** The paper and the closest calls show the masked words, with their slips in the
  right places. So two closest calls may look the same.

The page also shows the average number of tries, and the wait for them at 100,000 tries a second.

- **Proved.** Before it's rounded, the wait is exact, and is in the largest unit of which there's at
  least one. It's "under a minute" just when it's below 60 seconds. The meter ends at "a long shot",
  in place of "plausible", just when the wait with the coach's lesson is an hour or more.
- **Only tested.** The units are minutes, hours, days and years of 365 days, and the wait is rightly
  rounded and worded. That the monkey keeps up that speed is neither proved nor tested.

### Editing and removing a sentence

In Targets, only your own sentences have Edit and Remove. Edit shows one at a time in a text box,
and Save or Enter makes the edit. Cancel, or closing Targets, as Escape does, changes nothing.

- **Proved.** An edit is made whole or not at all. The new wording takes the old one's place on the
  list. The lesson and the best lesson keep their words in order, but for any that are in the new
  wording, and the lesson becomes the best just when it now beats it. The rules refuse an edit just
  when the sentence has gone, as it has if another tab removed or edited it, or when the new wording
  is already on the list.
- **Proved.** A removal forgets the sentence and both of its lessons. It goes without a question
  just when neither lesson has a word, and otherwise nothing changes until you say yes.
- **Proved.** After an edit or a removal, every other target has both of its lessons, its bananas
  and its place. The edited sentence itself may earn fewer bananas, or none.
- **Only tested.** The text is tidied and checked like a new sentence, and a built-in target counts
  as on the list. If it tidies to the same sentence, the edit just ends, with Targets still open and
  the history kept. Each refusal says why, keeps your text in the box and changes nothing.
- **Only tested.** After an edit the page plays the new wording, with its own odds, arrows and
  hints, fresh pages and no history. If it was playing the old wording, Back skips that. It names
  any words that the lessons lost, and editing back doesn't return them. A best lesson that no
  longer earns a banana is kept, but isn't offered.
- **Only tested.** The question and the removal are about the sentence that was pressed. If that
  was being played, the page moves to THE CAT SAT. Both buttons work by keyboard and by touch.

### Saving, and other tabs

Your sentences, and each target's lesson and best lesson, are saved in the browser at each change,
including an undo or a redo. The monkey's pages aren't saved.

- **Proved.** A step is refused just when the saved lesson isn't the one that it was made from. An
  undo or a redo is made just when there's one to make and the target's saved lessons are as this
  tab left them. So it never overwrites a different lesson or brings back a sentence.
- **Only tested.** Every change, edit and removal is made to the newest save, so another tab's work
  is kept. A tab that has slept through a change to its lesson refuses one click, and shows the
  newer lesson. One that's playing a sentence that another tab edits or removes stays there, with an
  empty lesson.

When the browser won't save, the page says so.

- **Only tested.** Each change that can't be saved stays on the page, and brings up "Your changes
  couldn't be saved on this device.", even after Dismiss. An edit is refused instead, since it
  wouldn't survive a reload. The tab doesn't show other tabs' changes until its own next change,
  which joins its work with the newest save. Once that's saved, the notice goes. If the save has
  been cleared or damaged in the meantime, the tab saves all that it has.
- **Proved.** In that join, each target that another tab has changed is as that tab left it, with
  both of its lessons, and every other is as this tab has it. The targets that are named as lost are
  just those whose unsaved changes weren't kept. The order of the sentences is only tested.

When the save can't be read, the page says so at the top.

- **Only tested.** The page starts afresh, but a tab that was already open keeps what it had, and
  saves that at its next change. Once anything is saved the notice goes, and the old text is set
  aside in the browser's storage as "progress.unread".

### Large fonts and high contrast

- **Only tested.** With the browser's font from 16 to 24, in a window from 375 to 1,920 pixels wide,
  the web is at least 280 wide and the page doesn't scroll sideways. A larger font needs a wider
  window for each column.
- **Only tested.** The page can be read in Chromium's emulation of high contrast, dark or light. A
  near miss has the system's marking color, and a hit is inverted. A chosen word has a thick border,
  and one in hand a dashed one. Under a word, a wanted pair is thick, a wrong turn thin and a
  harmless pair dotted.

## Limits

- The last target is hard. With the coach's lesson, TO BE OR NOT TO BE is about 1 in 73.6 million,
  so a hit takes over twelve minutes on average. A sentence of your own can take years, and none is
  refused for its odds.
- The word list is fixed, and a sentence that no eight of its words can teach is refused. HAPPY
  BIRTHDAY TO YOU is one.
- The list of words to mask can't be complete. It's short and in English, and the monkey can still
  type a rude word that isn't on it, or one inside a longer word.
- A browser that's killed can lose its last minute of saves, and of two tabs that save in the same
  instant, one may lose.
- A tab that sleeps while another changes a lesson and then puts it back exactly, or removes an
  untaught sentence and writes it again, can't tell, and keeps that target's history.
- Damage that leaves a save readable, such as a misspelled word or field, gets no notice. Whatever
  isn't recognized is left out.
- The real wait is longer than the one that's shown. The monkey was measured at about 86,000 tries a
  second in a tab in front, and 5,000 in the background, which takes about twenty times as long.
- A Stop that's pressed just after a hit starts a new run, and the hit's page is gone.
- Opening another target throws the monkey's pages and tally away, without a warning.
- A hint can make the odds worse, and doesn't say so. Further hints do reach the coach's odds.
- The odds and the next banana's goal can show the same rounded figure, while the exact odds fall
  short.
- An edit can put the best lesson out of reach, and for good if it takes one of its words.
- A double click on Edit can leave the focus on the next sentence's link, so that what's typed is
  lost.
- Back can still reach the old wording of a sentence that was edited from another target's page. It
  shows with an empty lesson.

## The code

It's all in site/src. The files in the first three rows have no vars or views, and hold nearly all
of the claims. Their spec functions, like the models in the tests, state a rule a second time on
purpose. Keep them apart from the code that they check, or one slip would change both.

| For | Files |
|-|-|
| The rules | pairs, habits, fraction, odds, lesson, word_list, puzzle, monkey |
| The game round them | search, cover, targets, ranking, advice, swaps, progress, merging, history, rewording, proofreading, manuscript, waiting |
| What to show | route, shelves, meter, point, web_layout, wording, remarks, masking |
| The state | address, game, saving, undoing, sentences, browsing, hand, typing |
| The views | app, target_keys, tray, word_bank, word_card, web, scoreboard, typing_room, paper, picker, help, drawings |

A test file is named for the file or the job that it tests, and helpers.tests has what they share.
Page tests read back the figures, and compare them with ones worked out by hand. model.tests also
compares the page with a plain model of the spec, for each built-in target and some extreme ones.
The scripts in test/ drive Chromium with large fonts and forced colors, which page tests can't set.

The page uses Stet's look, dialogs, toasts, tooltips, shortcuts, icons and extra/undo. It leaves out
the combobox and its MultiSelect, since the game is to compare many words at a glance while watching
the web, which a list that pops up would cover. It leaves out extra/zoomable, since the web always
fits its panel, and extra/data_table, since nothing here is a table.
