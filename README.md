# Choosing a Stand-In Hop

A page for a brewer whose usual hop has run out. The original is on the left-hand page of an open
book, and the sample lots stand in columns facing it, each judged at the amount that the recipe
would really need. It's written in Stet, whose pages are experimental, and has only been tried in
Chromium.

    stet run --watch    # serves it on port 8080, and needs Node 22.15 or later
    stet prove --thorough && stet test --thorough --scripts
    stet release        # writes the site to site/dist

## A limit

A slider stays under her hand, even if the slip grows over it. The page doesn't scroll to uncover it.

## The owner's decisions

- **A batch counts if the stock has the acid,** even if it's under a gram short of the amount shown.
- **Equal totals share the win,** even if one is cheaper. Marks are in tenths, so two lots that differ
  only in costing $34.00 and $33.80 can tie at any weights.
- **Drawing level isn't a different winner,** so the slip can say two notches where one would make a
  tie.
- **Clearing the bench, removing a lot and bringing back the example don't ask first.** They offer
  Undo, which a reload or a change in another tab takes away.
- **The bench has no backup.** A browser that's killed can lose the last minute's changes. A save that
  can't be read is set aside in the browser, where the page has no way to get it back.
- **Under "Leaders only", a column that can't cover a batch stays with its reason,** and is ahead of
  none, even if that pushes a leader off the edge.
- **The other decisions under "Leaders only" stand,** except that a score, a figure or a change of
  shares no longer puts a column away.
- **A column that an entry brings back comes at once, and stands last,** so the others don't move.
- **The page is made for windows at least 360 wide.**

## Using it

It opens on four invented lots. Slide a weight, and the slip at the foot says which lot wins, and
the smallest change that would pick another. Each notch of a slider is in the color of the lot that
would win there. If a sole winner runs out early, the slip says how many batches it covers.

For your own hops, press **Clear the bench**, write over the original's scores and figures, and
**Add a lot** for each sample. Changes can be undone until you reload, or change the bench in another
tab. The bench and a half-filled form are saved in your browser, which asks before you leave a figure
unfinished or a change unsaved, though a phone may not.

On a phone, one lot faces the original at a time. A window 1280 wide fits five columns beside the
original, and at 390 by 800 the example's first screen shows a slider. Any tab of the thumb index
turns to its column, even the one that's selected. Using a control on the left-hand page that's in
full sight scrolls nothing, and any control that's reached by the keys, or typed in, comes into sight.
A slider's frame and its focus ring are whole, and the same shape at every notch. Tab brings the ring
into sight too.

A printout shrinks to fit every column that shows. Heads that are repeated on a later sheet have the
first sheet's drawings.

## A figure that isn't kept

If what she types can't be read, the field goes back to its old figure, and says how to write it. A
warning also stands on the slip, wherever the book has turned or scrolled, and names the hop and the
figure. It doesn't cover the slip or move a slider.

Where the ticket is silent, these were decided:

- The warning on the slip shows even while its field is in sight. An open form shows it at its top.
- Each field has its own, with the newest first. It goes when she dismisses it, returns to the field,
  finishes another entry there, or removes the lot. Coming back from another window doesn't count.
- If another tab's change puts a column away as she's typing in it, the entry isn't kept, since it may
  be half a number. The warning says so.
- A click on a field's unit doesn't finish its entry.

## The scoring

A lot gets six marks out of ten. Each is multiplied by a weight from 0 to 10, and the total is their
sum. Nothing is rounded after the marks, so the figures that are shown are the ones that decide.

| Mark | How it's earned |
|-|-|
| Citrus, pine, fruit and earthiness | They're scored from 0 to 5. Matching the original earns 10, and each step away loses 2. |
| Cost | A batch at the usual cost earns 5, at half of it 7.5, and at double 2.5. It's rounded to the nearest tenth, and from halfway toward 5. |
| Supply | It's the share of the batches wanted that the lot covers, rounded down to a tenth of a mark. Any more earns nothing. |

Where the brief is silent, these were decided:

- The size of a change is the number of notches moved, over all six sliders. It has to put another
  lot ahead, and not just level. Of two that are as small, one that moves a single slider is chosen.
- Lots with equal totals share the win. The sentence then gives the smallest change after which one
  of them loses.
- A lot is marked against the original alone, so adding or removing one never changes another's
  total.
- Scaling matches the weight of alpha acid, and takes the boil to be the same. Aroma is scored as
  it's sniffed, and isn't scaled. Amounts are in kilograms, and prices in dollars.
- An amount is rounded up to the gram, but batches are counted before that. So 5 kg covers three
  batches of 1⅔ kg, which shows as 1.667.

## Blends

**Add a blend** takes two different lots, and their shares by weight, from 10% to 90% in tens. The
blend gets a column after the lots, where its shares can be changed. All else in it follows its lots.
It's marked, stamped, saved, undone and printed as a lot is, and it goes when either of its lots does.

- The form opens on the blend with the highest total of those that cover a batch. Ties go to the
  cheaper batch, then the earlier letters, then the larger share of the earlier lot.
- Its alpha acid and scores are its lots', averaged by the shares, and aren't rounded.
- A batch takes the weight of blend that brings the original's acid. Each lot's share of that is
  rounded up to the gram, and priced to the nearest cent. The weight and cost are the sums of the two.
- It covers the whole batches that both stocks allow, counted before rounding. Every column is judged
  on its lots' whole stock, so a lot that's short by itself may be part of a winning blend.
- The thumb index calls its lots by their letters, as in "50% A, 50% B".

Where the ticket is silent, these were decided:

- If no blend covers a batch, the form opens on even shares of the first two lots. It opens afresh
  each time, so a choice that wasn't confirmed isn't saved.
- The same blend can be added twice. The slip then adds its letter, as in "(blend E)". A lot that has
  a namesake keeps its own letter inside a blend's name and figures.
- If another tab removes a lot that's chosen in the form, the form says so, and adds nothing.

## Leaders only

While this switch is on, a column is put away if three or more others are ahead of it, so those that
tie for third place stay. The rest keep their letters and colors, and a line above the book names those
put away. The thumb index, a phone and a printout show the same columns, in the book's order.

- A column that can't cover a batch stays, with its reason. It's ahead of none, whatever its total,
  so it never takes a leader's place.
- Changing a hop's score or figure, the original's included, or a blend's shares, can bring a column
  back at once, but never puts one away. Columns that no longer lead show as usual until the next
  change of any other kind, such as a weight, Undo, or turning the switch on again.
- A column that comes back in that way stands after those on show. They keep their places and widths,
  and the book doesn't scroll sideways. Any that come back together go in the order of their letters.
  At the next change of any other kind, all that stay return to that order.
- A column is as wide as with the switch off, so the leaders needn't fill the right-hand page. One that
  doesn't fit is reached by scrolling, or by the thumb index.
- A slider doesn't move under her hand as the leaders change, and the scores don't move up or down.
- A column that's put away is still on the bench, for the slip, the notches and **Add a blend**.
- If the column that faces the original on a phone is put away, the book turns to the first that stays.
- The switch is off when the page opens, and adding a lot or a blend turns it off. It isn't saved,
  shared between tabs or undone.

Where the ticket is silent, these were decided:

- Only the two forms turn the switch off. It stays on when a column comes by Undo, Redo, bringing back
  the example, or another tab.
- The line gives each column's letter and color, since the notches still use them.
- A phone doesn't turn back when the column that it turned from returns.
- The line, the thumb index and the columns' heads change height above a held slider or score. The page
  scrolls to make up for that, or at its very top leaves a gap under the line until another kind of
  change. It does the same for a press on a tab or a remove button, which may end an entry.
- A figure that's still being typed is kept before a slider or **Try it** can put its column away.
- A hop's name and the batches wanted count as figures. So does a score, a figure or a change of shares
  that comes from another tab, even by that tab's Undo.
- A scroll that begins on a slider isn't a change, and nor is a tap on the notch that it's already at.
  The book stays where it was turned.
- On a printout, the columns that show still share the whole right-hand page.
- A word in the original's name that's too long for the left-hand page is broken, even with the switch
  off, since it would move the columns.

## What's proved

These hold for every bench that the page accepts. A column is a lot or a blend. It's *short* if it
can't cover one batch, and otherwise it's *in the running*. The files are in site/src.

Two gaps apply throughout:

- The proofs cover working out the figures and the verdict. That each control makes the right change,
  and that the page shows what was worked out, are only tested.
- Which columns the slip speaks of is proved, but what it calls them is proved only for one lot named
  alone. A blend's name, the list of names in a tie, and all letters and colors are only tested.

The rules:

- **A lot's amount supplies the original's acid,** and a gram less wouldn't (scaling.stet). Its cost,
  to the nearest cent, comes from that amount. It covers exactly the whole batches that its stock has
  the acid for.
- **A blend's two amounts bring at least the original's acid** (blending.stet). Its alpha acid,
  scores, amounts, costs and batches are as "Blends" says. The right lots are picked out as short, or
  as running out first.
- **A blend uses its two lots as they now stand,** the earlier first, each at its chosen share
  (bench.stet).
- **The best blend is found whenever any covers a batch** (best.stet). It covers one itself, and no
  other that does beats it, by its total or by the rules for ties. The best single lot has the highest
  total of the lots in the running.
- **Each mark is what the table in "The scoring" says** (marks.stet). Too much of an aroma loses as
  much as too little. Cost and supply come from the scaled figures, and a lot is never marked down for
  being stronger, cheaper or more plentiful.
- **Each total equals its six contributions,** and each of those is a mark times its weight
  (weights.stet).
- **A short lot or blend keeps its column, and never wins** (columns.stet). It's called short exactly
  when it can't cover one batch, and the figure given is what its stock lacks.
- **The stamp is on every column with the highest total in the running, and no other** (contest.stet,
  columns.stet). It's "Best stand-in" if there's one, and "Tied for first" if there are several. The
  others in the running are behind by the difference in their totals.
- **The slip's winners are the stamped columns** (verdict.stet). If they tie because every weight is
  zero, it says that instead. It adds the batches covered exactly when a sole winner covers too few.
- **The smallest change is the smallest** (overtaking.stet, upset.stet, verdict.stet). It takes the
  stamp off a winner, no change of fewer notches does, and one is offered whenever one exists. It moves
  a single slider if that takes no more notches. The sentence gives its size, and who would then win.
  The words for each slider's move are proved, but putting them into the sentence is only tested.
- **A notch belongs to a column exactly when sliding there would make it "Best stand-in"**
  (columns.stet).
- **Changing a weight changes no other entry, and no mark** (bench.stet, columns.stet).
- **Adding or removing a column, or changing a blend's shares, leaves the rest as they were,** and in
  order (bench.stet). The exception is that a removed lot takes its blends with it. That it takes no
  other blend is only tested.
- **"Leaders only" puts away just the columns that have three or more ahead of them** (leaders.stet),
  counting only those in the running, and less any that are spared. It never puts away a stamped or a
  short one. Those that stay are unchanged and show once, and with the switch off they all stay, in
  order. That the switch leaves the entries and the slip alone is only tested.
- **A score, a figure or a change of shares spares every column that was on show, and each keeps its
  place in the order** (leaders.stet). Any others follow in the order of their letters. A new weight,
  or a column that comes or goes, spares none. Keeping note of what was on show, and dropping that note
  for Undo, Redo and the switch, are only tested. So are the columns' places and widths in the window.
- **The columns, the leaders, the slip, the notches and the best blend always get worked out,** with no
  crash or endless loop, unless memory or stack runs out.

## What's only tested

by_hand.tests has a plain model of the comparison, which calls none of the page's rules. It also
makes close benches, on which lots and blends often tie or miss a batch by a gram.

- The rest of the slip's wording, such as the reason it gives when nothing would change the winner.
  The whole slip is compared with the model's, on close benches and on any that Stet draws.
- All that's drawn, and state.stet, which feeds it. On 24 close benches, with and without blends, page
  tests read back the totals, contributions, standings, thumb index and tracks, and compare them with
  the model. Others compare the amounts, costs, bars, aroma drawings and casks with answers worked out
  by hand, or given in the ticket for blends.
- Reading what's typed, the forms for a new lot and a new blend, saving and leaving, a save from before
  there were blends, two tabs (even if one has missed a save), Undo, touch, the layout and printing.
- That no control on the left-hand page scrolls the book, that the Tab key brings each control into
  sight, and that the thumb index brings each column.
- The aroma drawings on each sheet of a printout, which test/printout.mjs reads back from PDFs.
- The shape of a slider's frame and ring at every notch, which test/sliders.mjs measures in pictures.
- That a figure which isn't kept is reported in sight, for each field, and for the keys, clicks and
  changes of window or tab that end an entry.
- The "Leaders only" switch, its line, which column a phone turns to, and that a slider stays put under
  a mouse, a finger or the keys, as the scores, a tab and a remove button do when they're pressed. The
  columns that stay are compared with the model's, on close benches, and in order after each step of
  four random sessions in two tabs.
- That no entry moves a column sideways or changes its width, for random entries in five widths of
  window, with the book turned to either end, and for the widest entry in each field.

## What's checked at run time

- The limits on each figure (hops.stet), as it's typed and as a saved bench is read.
- That each blend is of two different lots on the bench (bench.stet), as a bench is read or changed.
- A few indexes in the views, and that a new id doesn't overflow, which only a save that's been edited
  by hand could cause.

## Stet's parts

The page uses the starter's look, icons, dialog, toasts, tabs, tooltips and extra/undo. It leaves:

- extra/data_table, which has a row for each record, to sort and filter. Here a record is a column,
  and each row is a different kind of figure or control.
- extra/sortable, since the order of the lots makes no difference to the result.
- combobox and the menus' Select, for a blend's lots and shares. Those are short lists of plain text,
  which the browser's own select suits.
- toasts, for a figure that isn't kept. They float at a fixed height, where they'd cover a tall slip.
- Fields tied to Decimals, which refused a bad figure with only "This isn't valid". entries.stet
  reads them instead, and says what to write.
