# The Shortest Mochi Cut

Divide a lumpy slab of rice cake into the portions on a ticket, with as little cutting as you can.
The shop has eight tickets, and you can write your own and challenge a friend. It's a web page that
draws on a canvas, written in Stet. Stet's pages are experimental, and this one has been tried only
in Chromium.

    stet run --watch    # serves it locally, and needs Node 22.15 or later
    stet test           # runs the tests, some of them in Chromium
    stet test --scripts # also tries two real tabs, and needs Python 3
    stet prove          # proves the claims
    stet release        # writes the site to site/dist

## How to play

1. **Slice.** Drag across the slab until there's one portion for each order.
2. **Weigh.** Drag the junctions and bow the cuts until every portion is within the margin.
3. **Relax.** Let go, and the cuts pull tight like soap film. That length is your score, and a
   slider goes back and forth between your cuts and the film's.
4. **Rearrange.** Click a cut to flip or remove it, or drag one portion's name onto another. Once
   you've filled a ticket by hand, *Even out* does the weighing for your next tries at it.

A stroke right across a portion divides it, however close another cut lies to the rim. That cut may
give way by a hair, or the new one end a few millimeters along it. A stroke is refused, with "no
room", if its own cut would leave a crumb, meet an edge at too fine an angle or crowd a junction.

The portions rename themselves whenever that would fill the ticket. Once you've traded two names,
they all stay where they are until you remove a cut or start from another layout.

A ticket earns one star for being filled, two for beating the shop's record (a tie doesn't), and
three for reaching the best known length. It works with a mouse, a finger or the keyboard, whose
keys are under *How to play*. The browser keeps your six shortest layouts of each ticket, and takes
two that are within 0.005 cm to be the same. It also keeps cuts that don't yet fill a ticket, as
they were last left in any tab. A reload keeps each tab on its open ticket, but loses Undo, and a
filled layout that isn't among the best six. The keyboard has no free knife, and halves instead.

## Tickets of your own

*New ticket* takes a title of 1 to 30 characters, two to eight orders of 30 to 300 whole grams, a
margin of 2 to 10 whole grams, and one of the eight slabs, which weighs what the orders add up to.

- Tickets with the same slab, margin and orders are the same, whatever their titles or the orders'
  sequence. Writing or receiving one that's already there, the shop's included, just opens it.
- The browser keeps twelve besides the shop's, and refuses a thirteenth. Deleting one, after a
  confirmation, takes its cuts, layouts, stars and friend's cut with it.
- The apprentice tries a new ticket for a few seconds. His shortest layout sets the best known
  length, and a good but longer one the shop's record. The same ticket always gets the same two, and
  is refused if he can't find two. *Cancel* stops him, and adds nothing.
- The record is his relaxed layout that's nearest to 3% longer, or an unrelaxed one if they all relax
  to one length. He can be beaten: on the shop's tickets he ends up to 5% above the best known.
- A title is trimmed, and its characters are counted as a reader sees them. One of over 2,000 bytes,
  which takes dozens of accents on each letter, is refused so that a link can't fill the storage.
- Deleting the open ticket goes back to ticket 1, in every tab that had it open.

## Editing a ticket

*Edit this ticket* changes the title or the margin of a written or received ticket, within the same
limits. It keeps its number, its cuts, your layouts and your friend's cut, in every open tab.

- A new title alone changes nothing else, and needs no wait.
- A new margin brings the two lengths that the ticket would get if it were written new. The cuts on
  the board are weighed again, and relax if they fill it. Undo and Redo start afresh.
- An edit is refused if the apprentice can't find two lengths, or if it would make the ticket the
  same as another, which the reason names. *Cancel* stops him.
- **A narrower margin sets aside the layouts that no longer fill the ticket,** which is most of
  them, since the film uses up the margin. They count again once the margin is wide enough.
  - Yours are listed apart from your best six, and can be put back on the board. They earn no stars,
    don't unlock *Even out* and don't go into links.
  - A friend's isn't shown as a length to beat, since every such length has to fill the ticket.
- **For each margin from 2 to 10, the ticket keeps your shortest layout that fills it, and the
  shortest friend's cut.** Only the best six that count are listed, and shorter ones can push out
  any other that counts.
- Every open tab's cuts relax if they fill the new margin, and each of them is saved.
- Only a field that you changed is saved, so an edit doesn't undo one from another tab.
- Unfinished cuts that another tab left are weighed again too, and aren't replaced by this tab's.

## Challenges

Once you've filled a ticket, *Challenge a friend* gives a link that carries the ticket and your
shortest layout. Opening it opens that ticket, adding it if it's new, and lists *Friend's cut*.

- A ticket shows only the shortest friend's cut that fills it. Each relaxing is compared with it,
  to the hundredth, and it's pictured only once you've tied or beaten it.
- The line says that nobody has found a shorter layout only if neither your friend's cut nor one of
  yours that counts is shorter, to the hundredth.
- A friend's cut never joins your layouts, earns a star, unlocks *Even out* or changes the ticket's
  lengths.
- A link that can't be read, breaks the limits or doesn't fill its ticket is refused with the
  reason, and changes nothing. A reload doesn't take a link in again.

## Known limits

- The film can stop early, also on the shop's tickets, and putting the layout back may shorten it.
- A stroke through several portions can skip one of them without a message.
- Writing a ticket needs WebAssembly, and so do changing its margin and receiving a new one.
- A board that opens exactly 300 device pixels wide is drawn stretched.
- One damaged value in the browser's storage can lose all your stars, or all your tickets.
- A browser has no lock on its storage, so of two things that you do in two tabs within
  milliseconds, one can be lost.

## The rules that it keeps

- Every length that you're asked to beat, the apprentice's or a friend's, is the measured length of
  a real layout that fills that very ticket.
- Your stars come only from your own cuts on that ticket.
- Writing, receiving or deleting a ticket never changes another ticket's cuts, layouts or stars,
  even with two tabs open.
- Editing one ticket never changes another, and an edit that's refused or canceled changes nothing.
- Going back to a margin gives you at least the stars that you had at it, and a friend's cut at
  least as short.
- Whatever an earlier version saved or sent still loads, and still counts if it did.

The slab is evenly thick, so areas are stated as weights. Whether cuts fill a ticket goes by the
scale's reading, which is rounded to a tenth of a gram. The film only proposes layouts, and
`Relaxation`, in site/src/rules/relaxation.stet, turns away any that breaks a rule.

**These are proved** of the code in site/src/rules, for calls that return. Each is about one change,
in one tab. No proof covers the browser's storage, or two tabs that save at once.

*Cutting*

- Cuts relax exactly when they fill the ticket, with the portions named as they are. That takes as
  many portions as orders, each within the margin of a different order.
- If some naming of the portions would fill the ticket, they get it after every slice, halving, drag,
  flip, removal or putting back, unless you've named them by hand.
- A trade changes just the two names, even if that leaves the ticket unfilled, and no dragging,
  flipping or relaxing changes a name afterward.
- There are never more portions than were ordered. Halving adds one, removing a cut takes one away,
  and dragging, flipping and evening out keep the count. None of them changes the slab or the ticket.
- Evening out never gives back a tangled layout, even for its replay.

*Relaxing*

- A layout that the film proposes is accepted exactly when it's shorter, is on the same slab, has the
  same two portions beside each cut, isn't tangled, and has every weight within the margin, both
  before and after rounding.
- Relaxing starts from your cuts. It keeps the slab, the ticket, each portion's order and its
  neighbors, and never takes a weight past the margin. It never ends longer, and its replay has only
  your layout and those that were accepted.
- A relaxed result is never left over from before the cuts were changed.

*Stars and saved layouts*

- A length earns two stars or more exactly when it's less than the record, and three exactly when
  it's no more than the best known.
- A saved layout *counts* exactly when it isn't tangled, has a length, and can fill its ticket, on
  that ticket's slab and with the margin that it has now. A ticket has the stars of the best one that
  counts, and none if there isn't one.
- Saving a layout that counts brings the stars that it earned, and saving any other changes nothing.
  Neither touches another ticket's layouts.
- Saving a layout never loses a star at the present margin. On your own tickets it loses none at any
  other margin either, given the same lengths to beat there.
- On your own tickets, saving a layout or a friend's cut that counts leaves, for each margin from 2
  to 10, one that fills it and is as short as any that did, the new one included.
- While a layout or a friend's cut is set aside, saving another never drops it.
- Saved unfinished cuts come back, if at all, untangled and on their own ticket and slab.

*Your own tickets, and links*

- A ticket is added only if its orders, margin and slab are within the limits, it isn't the same as
  one that's there, and you have fewer than twelve. No two tickets share the id that their cuts and
  stars are saved under.
- Both of its lengths to beat are the lengths of layouts that count for it. The same slab, margin and
  orders, in any sequence, get the same two layouts from the apprentice.
- A link is read only if its ticket is within the limits, and its layout fills that ticket.
- A friend's cut is a length to beat only if it counts, and a longer one never replaces a shorter
  that counts.
- Adding or deleting a ticket, or keeping a friend's cut, leaves every other ticket as it was, with
  its layouts and its friend's cut.

*Editing*

- An edit changes only the title or margin that you gave. The lengths to beat change only if the
  margin does. Every other ticket keeps its place, title, margin and lengths, and a refused edit
  leaves them all as they were.
- Once the apprentice has answered, an edit that's within the limits is refused for just three
  reasons: the ticket has been deleted, a new margin would make it the same as another, or he found
  no two lengths for that margin.
- Weighing the board against a new margin keeps the cuts, and any names that you gave by hand.

The compiler also lets only shop.stet save a layout, or edit or delete a ticket (see package.stet).

**These are checked on every call,** and would stop the event with a panic:

- That a layout which goes on the bench isn't tangled.
- That one which the page hands back, from a replay, *Even out* or the saved layouts, has no more
  portions than were ordered. For those, the limit on portions rests on this check.
- That one from a replay or *Even out* is on the bench's own slab.

**These are only tested:**

- That the measurements are right, and that the check for tangles passes ordinary cuts, and is
  enough for the portions that a cut names to be the ones that really lie beside it. The proofs rest
  on these. Randomly sliced, dragged, flipped and damaged layouts are compared with a slow survey of
  the board, to 0.01 cm² and 0.001 cm. Every step of six relaxations of each ticket is surveyed too,
  and may be only 0.01 g past the margin, which is the survey's own error.
- That the knife, the tools and the film do anything, since one that always gave up would keep the
  rules too. Random strokes on crowded slabs have to cut wherever the portion's outline leaves room.
- That the film finds a short layout, with cuts that meet at 120 degrees and meet the rim squarely.
  It finds a nearby resting place, so the same neighbors may do better elsewhere on the slab. It
  can also stop before it's at rest, as with a long, thin crescent along the rim or with very
  unequal orders.
- That every ticket can be filled, every record beaten, and every best known length reached. The
  lengths come from the search in site/src/rules/search.tests, and a shorter layout may exist.
- That a layout measures the same, and still counts, once its portions are renumbered for saving.
  It's proved only that nothing changes but their numbers.
- That the layouts which are kept after the shortest are the next five, and that they last a reload.
- That unfinished cuts last a reload, with the same weights and names.
- That the apprentice finds two layouts at all, that they're good ones, and that he finds the same
  ones in a browser as outside one, and as earlier versions did. Timed by hand, he takes from 0.1 s
  for two orders to about 5 s for the most crowded eight, in a worker.
- How a title is counted, that a good ticket or link is taken, and that a link reads back as it was
  written.
- That a deletion is confirmed first, and leaves other tickets' unfinished cuts alone.
- That an edit keeps the ticket's number, cuts, layouts and friend's cut, brings the lengths that a
  new ticket would get, reaches other tabs, and leaves other tickets' cuts, layouts and stars alone.
  That canceling one changes nothing, and that a refusal names the right ticket.
- That two tabs don't undo each other's changes. Each change is made to the newest save.
- That every layout which one edit relaxes reaches the notebook, whichever tab's save lands last.
  That's tried in real tabs too, by test/two_tabs.py.
- That a friend's cut earns nothing, and stays hidden until it's tied or beaten.
- That the page gives the rules the right things. After each event in a page test, claims in
  shop.stet check that the open ticket is up to date, that every bench has its own ticket and slab,
  that filled cuts have relaxed, and that a stamp is on a layout that fills the ticket, whose stars
  have been saved. Others, in hands.stet and board.stet, check that a handle that's chosen or
  offered is really there, and in coach.stet, that what the line says to flip or remove can be,
  and that it doesn't say that nobody has done better when someone has.
- What the page draws and says, and how it answers the pointer and the keys. No test listens to the
  sounds.

Three cuts meet at each junction inside the slab, and junctions stay half a centimeter apart. Where
real film would shrink a cut to nothing and change neighbors, this one stops, and marks it in red.
The line above the board says to flip or remove a cut only if that would work.

## The code

In site/src, geometry/ and rules/ have no vars or views, and picture/ paints the canvas. The state
is in shop.stet, hands.stet, replay.stet and progress.stet, and app.stet puts the views together.
A ticket from new_ticket.stet or challenges.stet comes in through intake.stet. An edit goes from
edit_ticket.stet through shop.stet, whose `follow_rail` brings each tab up to date. What that relaxes
is saved by leaves.stet, and joins the notebook at the ticket's next save or edit.

It uses Stet's look, icons, tabs, dialog, tooltips, shortcuts and undo. It leaves out toasts, since
advice belongs in the one line above the board, and a refused ticket's reason in its dialog;
extra/data_table, since a ticket is a short list of gauges with no columns to sort; and
extra/gestures, since the board is never panned or zoomed.
