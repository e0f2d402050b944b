# Reviews

## 2027-01-09, at b3ef320

I tried the built site in Chromium. About 1,800 random moves in two tabs (words, swaps, hints, Undo,
edits, removals and reloads) agreed after every move with a separate model of the fraction, missing
pairs, arrows, swaps, histories and save. Of some 500 long sentences, none took over 1.3 seconds to
accept or refuse. The first letters of 2,000 tries fitted their chances. I also tried odd text and
addresses, double clicks and taps, a phone's screen, Back, a frozen tab, and storage that was full,
cleared or damaged. I didn't try killing the browser, another browser, a real phone or a screen
reader.

### Bugs, worst first

**1. After one failed save, a tab can stop saving for good, and loses later work without a word.**
It takes a second tab, and storage that's full for a moment.

1. Open the page in tabs A and B. In A, write HI MOM and add HIM.
2. Fill the site's localStorage, as with a large value under another key. In A, add SKI. The page
   says "Your changes couldn't be saved on this device." Press Dismiss.
3. Free the storage, and wait a second. In B, add BAT to THE CAT SAT, which is saved.
4. In A, add MOO ROOM MUD HUM HID KIWI. Edit HI MOM to HI MUM, and reload.

- *Right:* the six words are saved beside B's, and the edit is made. The browser has room again, and
  README.md says that lessons are saved, that an edit is made to the newest save, and that it's
  refused if the browser won't save it. Without B's change in step 3, all of that works.
- *Seen:* A shows the eight words at 3/4,000, with no notice, but saves none of them. It never shows
  what B has saved. The edit is refused with "The browser wouldn't save the edit, so it hasn't been
  made." After the reload the lesson is just HIM, and there's no best lesson. If the notice isn't
  dismissed it stays up, and the work is lost all the same.

**2. A full-width ＆ or ＠ is dropped from a sentence.** Edit HI MOM to "hi mom ＆ dad", with the
U+FF06 that a Japanese or Chinese keyboard types.

- *Right:* it's refused, as "hi mom & dad" is. README.md says that a sign that stands for a word is.
- *Seen:* the edit is made, to HI MOM DAD. Links to "hi ＠ mom" and "hi § mom" both play HI MOM.

### For the owner to decide

Each of these looks deliberate or is already known, and could hurt a player.

- **An edit can put the best lesson out of reach for good.** Teach HI MOM with HIM SKI MOO ROOM MUD
  HUM HID KIWI, press Clear, and edit it to HI MUD. The page says only "Your best lesson has lost
  MUD", but nothing shows or restores the other seven words, even after editing back. An edit to HI
  TOM hides all eight with no note, until it's edited back. Should "Restore my best" offer them?
- **The wait is about twenty times too short for a tab in the background.** With the coach's lesson
  for TO BE OR NOT TO BE, the page says "12.3 minutes at 100,000 tries a second". I measured about
  86,000 a second in front, and 5,000 behind another tab, which makes it four hours. Few will watch
  for twelve minutes. Should the page say to keep it in front?
- **A double click on Edit can lose the edit.** With HI MOM and then GO ON in Targets, 1,280 pixels
  wide, double-click HI MOM's Edit. The box opens, but the focus is on GO ON's link. What's typed
  goes nowhere, and Enter closes Targets and plays GO ON.
- **Back can still reach an old wording.** Play HI MOM, go to THE END, edit HI MOM to HI MUM, and go
  back twice. HI MOM shows with an empty lesson, as if its words were lost.
- **Two limits in README.md do lose work with no notice.** With "by_target" misspelled in the save,
  every lesson is gone. When two tabs added a word in the same millisecond, one was lost in ten
  tries out of ten. Neither is likely in ordinary play.

## 2027-01-09, a second look, at 3825484

No code has changed, so the findings above stand. I looked elsewhere, on the built site in Chromium,
and found no wrong odds and no crash. Some 41,000 tries, read off the pages of six targets, agreed
with a separate model on hits, near misses, the number of slips and the bold words, and their pairs
fitted their chances. Two longer runs, with the timers sped up, had 6,669 hits where 6,635 were
expected. A run of 25 minutes and 112 million tries kept its speed, and its memory didn't grow.

I also tried hints and banana thresholds on ten targets, held keys, Caps Lock, a Russian layout,
composed text, leaving the page and coming back, another tab's changes during a run or a removal,
1,000 saved sentences, blocked storage, a save damaged twice, killing the browser, six screen sizes,
larger fonts and emulated high contrast. I didn't try another browser, a real phone or a screen
reader.

### Bugs, worst first

Both are in what's drawn, under settings that a player with poor sight would use.

**1. With a larger browser font, the web of arrows shrinks until it can't be read.** Set Chromium's
font size to 24, which is its "Very large", and open the page in a window 1,280 pixels wide.

- *Right:* the web can be read, as it can in a window of 1,170, where it's 520 pixels wide. SPEC.md
  says that it shows the habits and the wrong turns.
- *Seen:* the whole web is 115 pixels wide, against 467 with the usual font, and its letters are
  specks. It's 201 wide in a window of 1,366, 35 in one of 1,200, and 15 in one of 1,180. With that
  font, a screen 375 wide also gets a page 455 wide.

**2. In dark high contrast, the closest calls are blank.** Emulate `forced-colors: active` and
`prefers-color-scheme: dark`. Teach THE END with THEM BEND EYE, and press "Type one page".

- *Right:* the near misses can be read, since SPEC.md says that they're highlighted.
- *Seen:* each closest call is black on black, so it's an empty yellow frame. On the paper they can
  be read, though the mark for a left-out key blots out part of the letter beside it. In light high
  contrast as well as dark, the marks under the words and the meter's bar are gone, and a chosen word
  on the list looks like any other.

### For the owner to decide

- **The coach's own lesson can make the monkey type a racial slur.** Take all eight hints for I THINK
  THEREFORE I AM, the ticket's own sentence, and set it typing. THINK with a C for its T is due on
  nearly every page, and in my run it was highlighted and kept as a closest call. By its pair counts,
  the coach's lesson for MAKE IT SO puts SHAT on seven pages in ten. Both follow from the spec's exact
  chances. Should the page show such words, if children may play?
- **A Stop that's a moment late wipes out the hit.** With the coach's lesson for THE CAT SAT, press
  "Type until it's right", and go to press Stop just as it scores. Even 50 ms late, that starts a new
  run. The hit's page and "It typed THE CAT SAT on try 6,987" are gone for good, and only the count
  of hits is left. On the last target, the next hit is some twelve minutes away.
- **A hint can make the odds worse, and doesn't say so.** Teach THE CAT SAT with BAT CAKE THEM SAME
  THEN SAFE COAT GOAT. "Swap THEN for CAME" takes it from about 1 in 5,926 to 1 in 6,195. For LET THEM
  EAT CAKE with SYSTEM CAT LAKE LEAP CAB BET THE EAST, the hint takes the meter from three bananas to
  two. Further hints do reach the coach's odds, but nothing tells the player to keep going.
- **A banana can look earned when it isn't.** Teach TO BE OR NOT TO BE with OTHER TOO NOR TAKE BEST
  BEE TOE NO. The odds are "about 1 in 147 million", with two bananas, and "A third banana takes about
  1 in 147 million." The exact odds do fall short, but the exact goal isn't shown.
- **Looking at another target throws a long run away.** While the monkey types, open another target
  and press Back. The tally is at zero, with no warning, though neither lesson was changed.
- **A killed browser does lose work with no notice, as README.md allows.** Killed 30 seconds after the
  last of eight words, it came back with the first two. Killed after 65 seconds, or closed in the
  usual way, it lost nothing.
