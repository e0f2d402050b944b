# Coaching the Typing Monkey

A puzzle in a web page. The monkey remembers only which letter tends to follow which. Choose eight
practice words to shape its habits, so that it can type a sentence that it has never seen.

- **Click words** to add them or take them out. Point at one to see what it would do to the odds.
- **Click an arrow** under the target to list the words that teach that pair, or a key in the web
  to see what follows it. If you're stuck, ask the old coach.
- **Set the monkey typing.** It hammers out pages, with near misses highlighted, until it gets there.
- **Earn three bananas** on each of nine targets, or write your own and send its address to a friend.

It's written in Stet, whose pages are experimental, and it has been tried only in Chromium.

    stet run --watch    # serves it at http://127.0.0.1:8080, and needs Node 22.15 or later
    stet test           # a few of the tests need Chromium
    stet prove
    stet release        # writes the site to site/dist

## The rules, and how each is kept

**Each next-letter chance comes exactly from the pair counts, starts and ends included.**
It's proved that a chance is the number of times that the pair was practiced, out of all the pairs
that begin with the same key. It's also proved that the list which the monkey draws its next key
from has just those counts, and that it never picks a pair that it hasn't practiced. That the draw
is even, and that whole sentences turn up as often as their odds say, is only tested.

**The odds are an exact fraction, and zero always names a missing pair.**
It's proved that the odds equal the product of the chances along the target, and are above zero and
at most one whenever every pair was practiced. Otherwise they name exactly the pairs that are
missing. Reducing the fraction checks on every call that it divides exactly. That it ends in lowest
terms is only tested, and so are the rounded figures, such as "about 1 in 5,444".

**A lesson has at most eight different words from the list, and none of the target's own.**
That's proved of every lesson, including one that's read from a save, and it's proved that any other
word is accepted while there's room. Splitting the target into its words is only tested.

**Every target can be made possible within eight words.**
This is checked whenever a puzzle is made, and it's proved that there's no puzzle without eight
allowed words that teach all of its pairs. That the nine built-in targets pass the check is tested.
The search for a new sentence's words isn't proved or exhaustive, so it may refuse a sentence that
could be done, and the old coach's lesson may not be the best there is.

It's also proved that a lesson earns a banana just when it has eight words and makes the target
possible, and that the web's list of arrows has every habit and every pair of the target, and no
other. The second and third bananas, the hints, near misses, saving, and all that the page draws are
only tested. The page tests read back its figures and compare them with ones worked out by hand.

## Choices where the brief is silent

- One *try* is as many words as the target has, and the odds are those of one try being exactly
  right, down to the end of its last word.
- The odds show, and the monkey can type, with fewer than eight words. Only a full eight earn
  bananas: one for making the target possible, two for a tenth of the coach's chance, three for half.
- Only the target's exact words are forbidden, so THEM may be practiced for THE CAT SAT.
- A near miss has at most one key wrong, extra or left out for every four of the target's, rounded
  up. On the rest of the page, a right word in the right place is bold.
- A target of your own has up to 24 letters and spaces. Common punctuation is dropped.
- Each target's lesson and best lesson are saved in the browser. The monkey's pages aren't, and
  they start over when the lesson changes.

## The code

It's all in site/src. The files in the first three rows have no vars or views.

| For | Files |
|-|-|
| The rules | pairs, habits, fraction, odds, lesson, word_list, puzzle, monkey |
| The game round them | search, targets, advice, progress, proofreading, manuscript |
| What to show | route, shelves, meter, point, web_layout, wording, remarks |
| The state | game, typing |
| The views | app, target_keys, tray, word_bank, word_card, web, scoreboard, typing_room, paper, picker, help, drawings |

The page uses Stet's look, dialogs, toasts, tooltips and icons. It leaves out the combobox and its
MultiSelect, since the game is to compare many words at a glance while watching the web, which a
list that pops up would cover. It leaves out extra/zoomable, since the web always fits its panel,
and extra/data_table, since nothing here is a table.
