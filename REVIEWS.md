# Reviews

## 2027-01-09, at b3ef320

I tried the built site in Chromium. About 1,800 random moves in two tabs (words, swaps, hints, Undo,
edits, removals and reloads) agreed after every move with a separate model of the fraction, missing
pairs, arrows, swaps, histories and save. Of some 500 long sentences, none took over 1.3 seconds to
accept or refuse. The first letters of 2,000 tries fitted their chances. I also tried odd text and
addresses, double clicks and taps, a phone's screen, Back, a frozen tab, and storage that was full,
cleared or damaged. I didn't try killing the browser, another browser, a real phone or a screen
reader.

### Bugs, worst first

**1. After one failed save, a tab can stop saving for good, and loses later work without a word.**
It takes a second tab, and storage that's full for a moment.

1. Open the page in tabs A and B. In A, write HI MOM and add HIM.
2. Fill the site's localStorage, as with a large value under another key. In A, add SKI. The page
   says "Your changes couldn't be saved on this device." Press Dismiss.
3. Free the storage, and wait a second. In B, add BAT to THE CAT SAT, which is saved.
4. In A, add MOO ROOM MUD HUM HID KIWI. Edit HI MOM to HI MUM, and reload.

- *Right:* the six words are saved beside B's, and the edit is made. The browser has room again, and
  README.md says that lessons are saved, that an edit is made to the newest save, and that it's
  refused if the browser won't save it. Without B's change in step 3, all of that works.
- *Seen:* A shows the eight words at 3/4,000, with no notice, but saves none of them. It never shows
  what B has saved. The edit is refused with "The browser wouldn't save the edit, so it hasn't been
  made." After the reload the lesson is just HIM, and there's no best lesson. If the notice isn't
  dismissed it stays up, and the work is lost all the same.

**2. A full-width ＆ or ＠ is dropped from a sentence.** Edit HI MOM to "hi mom ＆ dad", with the
U+FF06 that a Japanese or Chinese keyboard types.

- *Right:* it's refused, as "hi mom & dad" is. README.md says that a sign that stands for a word is.
- *Seen:* the edit is made, to HI MOM DAD. Links to "hi ＠ mom" and "hi § mom" both play HI MOM.

### For the owner to decide

Each of these looks deliberate or is already known, and could hurt a player.

- **An edit can put the best lesson out of reach for good.** Teach HI MOM with HIM SKI MOO ROOM MUD
  HUM HID KIWI, press Clear, and edit it to HI MUD. The page says only "Your best lesson has lost
  MUD", but nothing shows or restores the other seven words, even after editing back. An edit to HI
  TOM hides all eight with no note, until it's edited back. Should "Restore my best" offer them?
- **The wait is about twenty times too short for a tab in the background.** With the coach's lesson
  for TO BE OR NOT TO BE, the page says "12.3 minutes at 100,000 tries a second". I measured about
  86,000 a second in front, and 5,000 behind another tab, which makes it four hours. Few will watch
  for twelve minutes. Should the page say to keep it in front?
- **A double click on Edit can lose the edit.** With HI MOM and then GO ON in Targets, 1,280 pixels
  wide, double-click HI MOM's Edit. The box opens, but the focus is on GO ON's link. What's typed
  goes nowhere, and Enter closes Targets and plays GO ON.
- **Back can still reach an old wording.** Play HI MOM, go to THE END, edit HI MOM to HI MUM, and go
  back twice. HI MOM shows with an empty lesson, as if its words were lost.
- **Two limits in README.md do lose work with no notice.** With "by_target" misspelled in the save,
  every lesson is gone. When two tabs added a word in the same millisecond, one was lost in ten
  tries out of ten. Neither is likely in ordinary play.
