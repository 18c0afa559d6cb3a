# The Shortest Mochi Cut

Divide a lumpy slab of rice cake into the portions on a ticket, with as little cutting as you can.
There are eight tickets, of two to eight portions. It's a web page that draws on a canvas, written
in Stet. Stet's pages are experimental, and this one has been tried only in Chromium.

    stet run --watch    # serves it locally, and needs Node 22.15 or later
    stet test           # runs the tests, some of them in Chromium
    stet prove          # proves the claims
    stet release        # writes the site to site/dist

## How to play

1. **Slice.** Drag across the slab until there's one portion for each order.
2. **Weigh.** Drag the junctions and bow the cuts until every portion is within the margin.
3. **Relax.** Let go, and the cuts pull tight like soap film. That length is your score, and a
   slider goes back and forth between your cuts and the film's.
4. **Rearrange.** Click a cut to flip or remove it, or drag one portion's name onto another. Once
   you've filled a ticket by hand, *Even out* does the weighing for your next tries at it.

A ticket earns one star for being filled, two for beating the shop's record (a tie doesn't), and
three for reaching the best known length. It works with a mouse, a finger or the keyboard, whose
keys are under *How to play*. The browser keeps your six shortest layouts of each ticket. Cuts that
don't yet fill a ticket last only until the page is reloaded.

## The rules that it keeps

The slab is evenly thick, so areas are stated as weights, which are read to a tenth of a gram. The
film only proposes layouts, and `Relaxation`, in site/src/rules/relaxation.stet, checks each one and
turns away any that breaks a rule. The player's own layout is checked for tangles on every change.

**These are proved,** for calls that return:

- Cuts relax exactly when they fill the ticket. That takes as many portions as orders, each within
  the margin of a different order, with no order left out.
- A proposed layout is accepted exactly when it's shorter, has the same two portions named beside
  each cut, and still fills the ticket, which a tangled one doesn't. So relaxing never changes those
  neighbors, never takes a weight past the margin, and never ends longer than the player's layout.
- A relaxed result is never left over from before the cuts were changed.
- A length beats the record exactly when it's less.

**These are only tested:**

- That the measurements are right, and that the check for tangles is enough for the portions that a
  cut names to be the ones that really lie beside it. The proofs rest on both. Randomly sliced,
  dragged, flipped and relaxed layouts are compared with a slow survey of the board, row by row.
- That the film finds a short layout, with cuts that meet at 120 degrees and meet the rim squarely.
  It finds a nearby resting place, so the same neighbors may do better elsewhere on the slab. A
  layout that's jammed right against the rim can, rarely, fail to move at all.
- That every ticket can be filled, every record beaten, and every best known length reached. The
  lengths come from the search in site/src/rules/search.tests, and a shorter layout may exist.
- That a saved layout counts only if it still fills its ticket.
- What the page draws and says, and how it answers the pointer and the keys. No test listens to the
  sounds.

Three cuts meet at each junction inside the slab, and junctions stay half a centimeter apart. Where
real film would shrink a cut to nothing and change neighbors, this one stops, and marks it in red.

## The code

In site/src, geometry/ and rules/ have no vars or views, and picture/ paints the canvas. The state
is in shop.stet, hands.stet, replay.stet and progress.stet, and app.stet puts the views together.

It uses Stet's look, icons, tabs, dialog, tooltips, shortcuts and undo. It leaves out toasts, since
advice belongs in the one line above the board; extra/data_table, since a ticket is a short list of
gauges with no columns to sort; and extra/gestures, since the board is never panned or zoomed.
