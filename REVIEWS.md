# Reviews

## 2027-01-08, at 635ea86

I drove the built page in Chromium, with real tabs: margin edits with a second tab open, hidden,
frozen or away; full storage; canceling, double clicks and keys behind dialogs; odd titles through
links; a phone's width; and some 900 random steps in two tabs. Outside the page, I gave the apprentice
845 random and extreme tickets. He refused none, took 6.5 s at most, and gave the page's two lengths
on the 24 that I compared. Some 9,300 relaxed layouts all agreed with the survey and filled their
tickets. I saw no panic, and no proved rule broken.

"Big tee" is slab 1, orders of 240 and 240, margin 2. "The upright cut" is a stroke from (-0.5, -12)
to (-0.5, 12), and "the level cut" one from (-15, -0.2) to (15, -0.2), in centimeters from the middle.

### Bugs

**1. One margin edit loses a layout, and its star, when a second tab has cuts on that ticket.**

- Input: write Big tee, and make the upright cut. Open the ticket in a second tab, and make the level
  cut there. Back in the first tab, after any wait, change the margin to 6.
- Right answer: the saved layouts are 17.09, 17.21 and 20.79, with three stars. Both cuts fill the
  ticket and relax, and README.md says that the best six are kept.
- What it did: the board shows 17.09 and "A master's cut!", but the saved layouts are 17.21 and
  20.79, with two stars, in both tabs. There's no warning, and after a reload the 17.09 is gone. This
  happened 13 times out of 13, with the second tab hidden or not, and whichever tab made the edit.
- It isn't just the limit that the owner accepted, on two saves within milliseconds. The player
  clicks once, and on a ticket of eight orders a layout was lost three times out of three with the
  two tabs' saves 0.2 to 0.3 s apart. The two-tab page tests pass, so try a cure in real tabs.

**2. The page says that nobody has found a shorter layout, beside a friend's that is shorter.**

- Input: open a link for slab 4, orders of 260, 70, 70, 70 and 70, margin 5, that carries the 42.04 cm
  "sumo" layout from site/src/rules/best_cuts.json. Then reach the best known length, 42.88. I did
  that by copying the apprentice's layout from the saved rail to the notebook, and putting it back.
- Right answer: three stars, without that sentence, since the page has checked a shorter layout.
- What it did: it said "A master's cut! Nobody has found a shorter one for this ticket." and, on the
  same screen, "You missed your friend's cut by 0.84 cm."

### For the owner to decide

README.md names each of these, and each can cost a player something.

1. **Should trying wider margins be able to erase a narrow margin's layouts?** Write Big tee, and make
   the upright cut, for 17.21 cm and three stars. Without touching the board, change the margin to 3,
   4, 5, 6, 7, 8, and back to 2. The 17.21 is gone for good, with no warning, and the ticket has no
   stars. Each edit saved a shorter layout, and the sixth pushed it out. The ticket on editing says
   that an edit keeps "my saved layouts".
2. **Should the same go for a friend's cut?** Open a link for Big tee with the 17.21, change the margin
   to 6, open a link for that margin with the 17.09, and go back to 2. The 17.21 is gone, and there's
   no friend's length to beat.
3. **Should a narrower margin warn that it can take every star?** Going from 8 to 2 in the first case
   set aside all six layouts, which also takes away *Even out* and *Challenge a friend*. The form
   says only that "the layouts that fit it earn stars".
4. **Is it all right that the film sometimes stops early?** In 5 of the 9,300 layouts, putting the
   result back shortened it by 0.02 cm or more. All five had orders of only 30 and 300 g. The worst
   was on slab 2, with 30, 300, 30, 30, 30, 300 and 300 and a margin of 10, from Even out on
   `search.hacked(slab, 7, 539)`. It scored 52.47, and 51.77 after one click on its thumbnail.

## 2027-01-08, at 955b24f

The review above looked at editing and at two tabs, so this one looked at the board, and at what the
browser can do to the page. The code hasn't changed since then, so its two bugs are still open.

In the built page in Chromium, I tried the slider with Undo, keys after buttons, strokes that leave
the board, a second mouse button, turning a phone mid-stroke, narrow windows, odd numbers in the form,
Back and Forward, a link arriving under a confirmation, 1,200 damaged links, blocked storage, and an
apprentice that fails to load. With twenty tickets and 1 MB of layouts, no step took a second. Outside
the page, I ran 60,000 random strokes and some 13,000 relaxations on the shop's slabs, and repeated
examples of what went wrong in the page. I saw no panic, and no proved rule broken.

Places are in centimeters from the board's middle, with y up. All three bugs are minor, and none
loses any work.

### Bugs

**1. Once a cut lies against the rim, the knife refuses ordinary strokes across it.**

- Input: on ticket 4, stroke from (-15, 3) to (15, 3). Drag that cut from (0, 3) up to (0, 9), so
  that it stops against the dent, at about 86 g and 454 g. Then stroke from (0, -12) to (0, 12).
- Right answer: it divides the 454 g portion at least, since it goes through its middle and five
  portions were ordered. The same stroke at x = 1 or 2 does cut.
- What it did: nothing was cut, and it said "That stroke didn't divide anything. Drag right across a
  portion." Of the fifteen upright strokes from x = -7 to 7, six to nine were refused, at each of
  four window sizes.
- A first stroke that just skims a dent can do the same, as from (-15, 4) to (15, 9). A stroke that
  crosses a cut at under about 9 degrees gets that message too, which may be meant, but the advice
  doesn't fit.

**2. The page says to flip the cut in the red spot, and then refuses to.**

- Input: on ticket 4, with *Even out* unlocked, stroke from (-15, 7) to (15, 2), from (9, -12) to
  (-2, 12), and from (-15, -1) to (15, 2). Press *Even out*, which gives 50.07 cm and "The cut in the
  red spot wants to vanish, so click it and flip it." Flip either of the two cuts in the spot.
- Right answer: one of them flips, or the advice is something that can be done.
- What it did: both gave "That cut can't be flipped. It needs a junction inside the slab, and room to
  turn." They're the only two of the seven cuts that won't flip. On tickets 4 to 7, no red cut would
  flip in 29 of the 1,801 randomly sliced layouts that had a red spot.

**3. A board that's exactly 300 device pixels wide is drawn with its bottom 40% missing.**

- Input: load the page in a window of 316 by 700, or 1400 by 268, at a pixel ratio of 1 and with no
  scrollbar taking up width. Few players will have such a window.
- Right answer: the whole slab, as at a width of 315 or 317.
- What it did: the top of the picture is stretched over the whole board, so the slab runs off the
  bottom, and cuts and handles are drawn away from where the pointer finds them. Opening another
  ticket doesn't mend it.

### For the owner to decide

1. **Should a portion that's just past the margin be able to set a record?** README.md says that
   filling goes by the scale's rounded reading, while SPEC.md accepts a shorter layout "only if every
   area stays within the stated margin". Write slab 1, orders of 30 and 30, margin 2, and make the
   upright cut, for the best known 16.73. Nudging its bow by about a pixel gave 16.72 and "shorter
   than any layout we knew of", with a portion that measures 32.026 g. A link that I made by hand was
   taken at 16.71. The film stops at 31.99 g, so only such nudging can tie those.
2. **The film stops early on the shop's tickets too,** which README.md says hasn't been seen. This
   adds to question 4 above. It happened in 4 of the 13,000. On ticket 7, stroke (-15, -9) to (15, 2),
   (-8, -12) to (9, 12), (-15, 5) to (15, 4) and (-15, 8) to (15, -6), and press *Even out*. That
   scores 64.85, and 64.79 once it's put back. The worst was on ticket 4, with four cuts from rim to
   rim around a 70 g portion, which I put in the page through its storage. Putting each result back
   gave 68.40, 68.06, 67.01, 66.22, 66.13 and 66.11, so one arrangement took all six saved places.
3. **Should looking at a saved layout in one tab discard another tab's unfinished cuts?** Fill ticket
   1, take a fresh slab and press H. In a second tab, click the saved layout, and close that tab. The
   first still shows its cut, but a reload leaves the slab uncut. README.md's "as they were last left
   in any tab" allows it, and a friend's link usually opens a second tab.
4. **Should a browser without WebAssembly be told so?** With Chromium's `--js-flags=--jitless`, ticket
   1 plays, but writing a ticket says "Check your connection, and try again", which can't help.
