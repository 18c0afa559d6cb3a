# The Shortest Mochi Cut

This is a puzzle on a web page. You divide a lumpy slab of rice cake into the portions on a ticket,
with as little cutting as you can. Once the weights are right, your cuts pull tight like soap film,
and that length is your score. The shop has eight tickets, and you can write your own and challenge
a friend. It's written in Stet, whose pages are experimental, and has been tried only in Chromium.

## Run it, and fill a ticket

    stet run --watch    # serves the page, and needs Node 22.15 or later
    stet test           # runs the tests, some of them in Chromium
    stet test --scripts # also tries two real tabs, and needs Python 3
    stet prove          # proves the claims
    stet release        # writes the site to site/dist

Run the first command, and open http://127.0.0.1:8080. Ticket 1 asks for two portions of 200 g, with
a margin of 5 g.

1. Press H to halve the slab. The portions weigh 190.4 g and 209.6 g, so they don't fill it yet.
2. Press the period key to choose the cut.
3. Press the left arrow twice to bow it. The weights are now within the margin, so the cut relaxes
   from 17.47 cm to 17.09 cm, and you earn three stars.

With a mouse or a finger, drag across the slab to slice it, and drag the junctions and cuts to move
weight. A slider goes back and forth between your cuts and the film's. To try other neighbors, click
a cut to flip or remove it, or drag one portion's name onto another. *How to play* lists the keys.

## The rules

These must always hold:

- Every length that you're asked to beat, the apprentice's or a friend's, is the measured length of
  a real layout that fills that very ticket.
- Your stars come only from your own cuts on that ticket.
- Writing, receiving, editing or deleting a ticket never changes another ticket or its cuts, layouts
  or stars, even with two tabs open. An edit that's refused or canceled changes nothing.
- Going back to a margin gives you at least the stars that you had at it, and a friend's cut at
  least as short. So the apprentice's lengths for a ticket must never change.
- Whatever an earlier version saved or sent still loads, and still counts if it did.

Each subject below lists the rules that are proved, and the rest are only tested. A proof is about
one change in one tab, by the code in site/src/rules, and covers calls that return. No proof covers
the browser's storage, or two tabs that save at once, so the five rules above rest partly on tests.

### Cutting

The slab is evenly thick, so areas are stated as weights, and filling a ticket goes by the scale's
reading, to a tenth of a gram. Three cuts meet at each junction inside the slab, and junctions stay
half a centimeter apart.

**Proved**

- There are never more portions than were ordered. Halving adds one, removing a cut takes one away,
  and dragging, flipping and evening out keep the count. None of them changes the slab or the ticket.
- If some naming of the portions would fill the ticket, they get it after every slice, halving, drag,
  flip, removal or putting back, unless you've named them by hand.
- A trade changes just the two names, even if that leaves the ticket unfilled, and no dragging,
  flipping or relaxing changes a name afterward.
- Evening out never gives back a tangled layout, even for its replay.

**Only tested**

- A stroke right across a portion divides it, however close another cut lies to the rim. That cut
  may give way by a hair, or the new one may end a few millimeters along it.
- A stroke is refused, with "no room", if its own cut would leave a crumb, meet an edge at too fine
  an angle or crowd a junction. The keyboard has no free knife, and halves instead.
- Traded names stay until you remove a cut or start from another layout.
- Once you've filled a ticket by hand, *Even out* does the weighing for your next tries at it.
- The line above the board says to flip or remove a cut only if that would work.

### Relaxing

The film only proposes layouts, and `Relaxation` turns away any that breaks a rule.

**Proved**

- Cuts relax exactly when they fill the ticket, with the portions named as they are. That takes as
  many portions as orders, each within the margin of a different order.
- A proposed layout is accepted exactly when it's shorter, is on the same slab, has the same two
  portions beside each cut, isn't tangled, and has every weight within the margin, both before and
  after rounding.
- Relaxing starts from your cuts, keeps the ticket and each portion's order and neighbors, and never
  ends longer. Its replay has only your layout and those that were accepted, and its result is never
  left over from before the cuts were changed.

**Only tested**

- The film finds a short layout, whose cuts meet at 120 degrees and meet the rim squarely. It finds
  a nearby resting place, so the same neighbors may do better elsewhere on the slab.
- Where real film would shrink a cut to nothing and change neighbors, this one stops, and marks the
  cut in red.

### Stars and saving

Filling a ticket earns one star. A layout *counts* if it isn't tangled, has a length, and can fill
its ticket, on that ticket's slab and with the margin that it has now.

**Proved**

- A length earns two stars or more exactly when it's less than the shop's record, so a tie doesn't,
  and three exactly when it's no more than the best known.
- A ticket has the stars of its best saved layout that counts, and none if there isn't one.
- Saving a layout that counts brings the stars that it earned, and saving any other changes nothing.
  Neither touches another ticket's layouts.
- Saving never loses a star at the present margin. On your own tickets it loses none at any other
  margin either, given the same lengths to beat there.
- Saved unfinished cuts come back, if at all, untangled and on their own ticket and slab.

**Only tested**

- Each of the shop's tickets can be filled, its record beaten, and its best known length reached.
  Those lengths come from the search in search.tests, and a shorter layout may exist.
- The browser keeps and lists your six shortest layouts that count, and takes two that are within
  0.005 cm to be the same. Shorter ones can push out any that isn't kept for another margin.
- A layout measures the same, and still counts, once its portions are renumbered for saving. It's
  proved only that nothing changes but their numbers.
- Unfinished cuts are kept with their weights and names, as they were last left in any tab.
- A reload keeps each tab on its open ticket, but loses Undo, and any filled layout that isn't kept.
- Two tabs don't undo each other's changes, since each change is made to the newest save.

### Tickets of your own

*New ticket* takes a title of 1 to 30 characters, two to eight orders of 30 to 300 whole grams, a
margin of 2 to 10 whole grams, and one of the eight slabs, which weighs what the orders add up to.
Tickets with the same slab, margin and orders are the same, whatever their titles or the orders'
sequence. The apprentice, a search that runs in a worker, sets a new ticket's lengths to beat.

**Proved**

- A ticket is added only if its orders, margin and slab are within the limits, it isn't the same as
  one that's there, and you have fewer than twelve besides the shop's. No two tickets share the id
  that their cuts and stars are saved under.
- Both of its lengths to beat are those of layouts that count for it, and the same ticket always
  gets the same two layouts from the apprentice.
- Adding or deleting a ticket, or keeping a friend's cut, leaves every other ticket as it was, with
  its layouts and its friend's cut.

**Only tested**

- A good ticket is taken. Writing or receiving one that's there, the shop's included, just opens it.
- A title is trimmed, and its characters are counted as a reader sees them. One of over 2,000 bytes
  is refused, so that a link can't fill the storage.
- The apprentice's shortest layout sets the best known length. The record is his relaxed layout
  that's nearest to 3% longer, or an unrelaxed one if they all relax to one length. A ticket is
  refused if he can't find two. *Cancel* stops him, and changes nothing.
- He finds two good layouts, which are the same in a browser as outside one, and as in earlier
  versions. On the shop's tickets he ends up to 5% above the best known. Timed by hand, he takes from
  0.1 s for two orders to about 5 s for the most crowded eight.
- Deleting a ticket, after a confirmation, takes its cuts, layouts, stars and friend's cut with it.
  Every tab that had it open goes back to ticket 1.

### Editing

*Edit this ticket* changes the title or margin of a written or received ticket, within the same
limits. A narrower margin *sets aside* the layouts that no longer fill the ticket, which is most of
them, since the film uses up the margin. They count again once the margin is wide enough.

**Proved**

- An edit changes only the title or margin that you gave, and the lengths to beat change only if the
  margin does. Every other ticket keeps its place, title, margin and lengths, and a refused edit
  leaves them all as they were.
- Once the apprentice has answered, an edit that's within the limits is refused for just three
  reasons: the ticket has been deleted, a new margin would make it the same as another, or he found
  no two lengths for that margin.
- Weighing the board against a new margin keeps the cuts, and any names that you gave by hand.
- On your own tickets, saving a layout or a friend's cut that counts leaves, for each margin from 2
  to 10, one that fills it and is as short as any that did, the new one included. It never drops one
  that's set aside.

**Only tested**

- A ticket keeps its number, cuts, layouts and friend's cut, and the edit reaches every open tab.
  Only a field that you changed is saved, so an edit doesn't undo one from another tab.
- A new title needs no wait. A new margin brings the lengths that the ticket would get if it were
  written new. If it would make two tickets the same, the refusal names the other.
- With a new margin, Undo and Redo start afresh, and every open tab's cuts are weighed again. Those
  that fill it relax, and are all saved, whichever tab's save lands last. Unfinished cuts that
  another tab left are weighed again too, and aren't replaced by this tab's.
- Your layouts that are set aside are listed apart, and can be put back on the board. They earn no
  stars, don't unlock *Even out* and don't go into links.

### Challenges

Once you've filled a ticket, *Challenge a friend* gives a link that carries the ticket and your
shortest layout. Opening it opens that ticket, adding it if it's new, and lists *Friend's cut*.

**Proved**

- A link is read only if its ticket is within the limits, and its layout fills that ticket.
- A friend's cut is a length to beat only if it counts, and a longer one never replaces a shorter
  that counts.

**Only tested**

- A good link reads back as it was written, and a reload doesn't take it in again. A bad one is
  refused with the reason, and changes nothing.
- A ticket lists only the shortest friend's cut that counts. Each relaxing is compared with it, to
  the hundredth, and it's pictured only once you've tied or beaten it.
- A friend's cut never joins your layouts, earns a star, unlocks *Even out* or changes the ticket's
  lengths.
- The line says that nobody has found a shorter layout only if neither your friend's cut nor one of
  yours that counts is shorter, to the hundredth.

## What the proofs rest on

The measurements and the check for tangles are only tested. That check has to pass ordinary cuts,
and make sure that a cut names the portions that really lie beside it. So randomly sliced, dragged,
flipped and damaged layouts are compared with a slow survey of the board, to 0.01 cm² and 0.001 cm.
Every step of six relaxations of each ticket is surveyed too, and may be only 0.01 g past the margin,
which is the survey's own error. Only tests show that the knife, the tools and the film do anything,
since one that always gave up would keep the proved rules too.

Three things are checked on every call, and would stop the event with a panic. A layout that goes on
the bench isn't tangled. One that comes back from a replay, *Even out* or the saved layouts has no
more portions than were ordered, so there the limit on portions rests on this check. One from a
replay or *Even out* is on the bench's own slab.

What the page draws and says, and how it answers the pointer and the keys, is only tested, and so is
whether it gives the rules the right things. No test listens to the sounds. After each event in a
page test, claims in shop.stet check that the open ticket is up to date, that every bench has its own
ticket and slab, that filled cuts have relaxed, and that a stamp is on a layout that fills the ticket,
whose stars have been saved. Others check that a handle that's chosen or offered is really there,
and that the line above the board keeps its rules.

## Known limits

- The film can stop early, also on the shop's tickets, as with a long, thin crescent along the rim or
  very unequal orders. Putting the layout back may then shorten it.
- A stroke through several portions can skip one of them without a message.
- Writing a ticket needs WebAssembly, and so do changing its margin and receiving a new one.
- A board that opens exactly 300 device pixels wide is drawn stretched.
- One damaged value in the browser's storage can lose all your stars, or all your tickets.
- A browser has no lock on its storage, so of two things that you do in two tabs within
  milliseconds, one can be lost.

## The code

The code is in site/src, where app.stet puts the views together.

- **geometry/ and rules/** have no vars or views. In rules/, bench.stet is the work on one ticket,
  and knife.stet is the player's knife. judge.stet says whether a layout counts, and keeping.stet
  chooses which ones notebook.stet and friends.stet keep. rail.stet holds your own tickets.
- **The apprentice** is rules/apprentice.stet. He uses search.stet, plain_knife.stet, chords.stet and
  film.stet, so read his opening comment before you change those or anything that they call.
- **progress/** keeps the tickets, layouts, unfinished cuts, friends' cuts and open ticket in the
  browser, each in its own file. To follow the saving of a layout, read own_layouts.stet.
- **shop.stet** has the open ticket and its cuts, hands.stet the drag, and replay.stet the animation.
  Only shop.stet may save a layout, or edit or delete a ticket, which package.stet has the compiler
  check. Its `follow_rail` brings each tab up to date.
- **slip_form.stet** is the form that new_ticket.stet and edit_ticket.stet share. A new ticket, from
  that form or from challenges.stet, comes in through intake.stet.
- **picture/** paints the canvas.
- **The tests** of a rule are beside it, and the page's have a file for each subject, such as
  slicing.tests. They share the steps in player.tests and the layouts in rules/samples.tests.
  rules/survey.tests measures apart from the code, and test/two_tabs.py tries real tabs.

The page uses Stet's look, icons, tabs, dialog, tooltips, shortcuts and undo. It leaves out toasts,
since advice belongs in the one line above the board, and a refused ticket's reason in its dialog;
extra/data_table, since a ticket is a short list of gauges with no columns to sort; and
extra/gestures, since the board is never panned or zoomed.
