# Reviews

## 2027-01-08, at 635ea86

I drove the built page in Chromium, with real tabs: margin edits with a second tab open, hidden,
frozen or away; full storage; canceling, double clicks and keys behind dialogs; odd titles through
links; a phone's width; and some 900 random steps in two tabs. Outside the page, I gave the apprentice
845 random and extreme tickets. He refused none, took 6.5 s at most, and gave the page's two lengths
on the 24 that I compared. Some 9,300 relaxed layouts all agreed with the survey and filled their
tickets. I saw no panic, and no proved rule broken.

"Big tee" is slab 1, orders of 240 and 240, margin 2. "The upright cut" is a stroke from (-0.5, -12)
to (-0.5, 12), and "the level cut" one from (-15, -0.2) to (15, -0.2), in centimeters from the middle.

### Bugs

**1. One margin edit loses a layout, and its star, when a second tab has cuts on that ticket.**

- Input: write Big tee, and make the upright cut. Open the ticket in a second tab, and make the level
  cut there. Back in the first tab, after any wait, change the margin to 6.
- Right answer: the saved layouts are 17.09, 17.21 and 20.79, with three stars. Both cuts fill the
  ticket and relax, and README.md says that the best six are kept.
- What it did: the board shows 17.09 and "A master's cut!", but the saved layouts are 17.21 and
  20.79, with two stars, in both tabs. There's no warning, and after a reload the 17.09 is gone. This
  happened 13 times out of 13, with the second tab hidden or not, and whichever tab made the edit.
- It isn't just the limit that the owner accepted, on two saves within milliseconds. The player
  clicks once, and on a ticket of eight orders a layout was lost three times out of three with the
  two tabs' saves 0.2 to 0.3 s apart. The two-tab page tests pass, so try a cure in real tabs.

**2. The page says that nobody has found a shorter layout, beside a friend's that is shorter.**

- Input: open a link for slab 4, orders of 260, 70, 70, 70 and 70, margin 5, that carries the 42.04 cm
  "sumo" layout from site/src/rules/best_cuts.json. Then reach the best known length, 42.88. I did
  that by copying the apprentice's layout from the saved rail to the notebook, and putting it back.
- Right answer: three stars, without that sentence, since the page has checked a shorter layout.
- What it did: it said "A master's cut! Nobody has found a shorter one for this ticket." and, on the
  same screen, "You missed your friend's cut by 0.84 cm."

### For the owner to decide

README.md names each of these, and each can cost a player something.

1. **Should trying wider margins be able to erase a narrow margin's layouts?** Write Big tee, and make
   the upright cut, for 17.21 cm and three stars. Without touching the board, change the margin to 3,
   4, 5, 6, 7, 8, and back to 2. The 17.21 is gone for good, with no warning, and the ticket has no
   stars. Each edit saved a shorter layout, and the sixth pushed it out. The ticket on editing says
   that an edit keeps "my saved layouts".
2. **Should the same go for a friend's cut?** Open a link for Big tee with the 17.21, change the margin
   to 6, open a link for that margin with the 17.09, and go back to 2. The 17.21 is gone, and there's
   no friend's length to beat.
3. **Should a narrower margin warn that it can take every star?** Going from 8 to 2 in the first case
   set aside all six layouts, which also takes away *Even out* and *Challenge a friend*. The form
   says only that "the layouts that fit it earn stars".
4. **Is it all right that the film sometimes stops early?** In 5 of the 9,300 layouts, putting the
   result back shortened it by 0.02 cm or more. All five had orders of only 30 and 300 g. The worst
   was on slab 2, with 30, 300, 30, 30, 30, 300 and 300 and a margin of 10, from Even out on
   `search.hacked(slab, 7, 539)`. It scored 52.47, and 51.77 after one click on its thumbnail.
