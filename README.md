# Choosing a Stand-In Hop

This page is for a brewer whose usual hop has run out. She enters the samples that might replace it,
and says how much aroma, cost and supply matter to her. The page judges each sample at the amount
that her recipe would really need, names the best, and gives the smallest change of her priorities
that would pick another. It runs in the browser, with no server. SPEC.md is its brief.

## Its words

- The **original** is the hop that has run out. A **lot** is a sample that might stand in for it, and
  a **blend** is two lots mixed by weight. A **candidate** is a lot or a blend.
- The **bench** is all that she has entered: the original, the lots, the blends and the weights.
- The **book** is the table that shows the bench. The original is on its left-hand page, and each
  candidate has a **column** on the right, with a letter and a color.
- The **thumb index** is the row of tabs that turns the book to a column. It shows when the window may
  not have room for them all.
- **Alpha acid** is what makes a hop bitter, so a weaker hop takes more for one **batch** of beer. The
  **batches wanted** are those that she has to brew before the original is back.
- A **score** is her own judgment of a hop's citrus, pine, fruit or earthiness, from 0 to 5.
- A **mark** is what the page gives a candidate, out of ten, for one of those four, for cost or for
  supply. A **weight** is how much that mark matters to her, from 0 to 10.
- Each weight has a slider, and a **notch** is one step along it.
- A **contribution** is a mark times its weight, and a column's **total** is the sum of its six.
- A column is **short** if its stock can't cover one batch. Otherwise it's **in the running**.
- The **stamp** on a winning column says "Best stand-in", or "Tied for first" if there are several.
- The **slip** is the strip at the foot of the window. It names the winner and the smallest change.
- The **leaders** are the columns in the first three places. The switch "Leaders only" **puts away**
  the others, which hides them.
- A **field** is a place to type. An **entry** is a score, a name, a figure or a blend's shares that
  she gives in the book.

## Running it

The page is written in Stet, and needs `stet` and Node 22.15 or later. Run these in this folder.

    stet run --watch    # serves the page at http://127.0.0.1:8080
    stet release        # writes the site to site/dist

### A worked example

1. Open the page. On a first visit it shows four invented lots beside the original, Larkhill Gold.
   To get them back later, press **Clear the bench** and then **Bring back the example**.
2. Read the totals. Wren’s Early has 196.6, North Beacon 189.3, Old Friar 184.4 and Morning Star 201.2.
   Morning Star doesn't win, and its column says "Can’t cover one batch: its 1.8 kg is 0.36 kg short".
3. Read the slip. It says "Wren’s Early is the best stand-in. It covers 4 of the 8 batches wanted. The
   smallest change that gives a different winner is 2 notches: lower the pine weight from 4 to 2, and
   North Beacon wins."
4. Press **Try it**, or slide the pine weight to 2. North Beacon now wins, by 177.3 to 176.6.
5. Under "The Particulars", type `5` over Morning Star's stock, and press Enter. It now covers a batch,
   and wins at 188.7.
6. Press **Undo** twice, and the bench is as it was.

For your own hops, press **Clear the bench**, and write over the original's scores and figures. Then
press **Add a lot** for each sample, and slide the weights.

## How it's checked

    stet prove --thorough && stet test --thorough --scripts

That takes about seven minutes on four cores. Besides `stet` and Node, the tests need Chromium, which
has to be on the PATH as `chromium`, or be named by CHROME_PATH. To run them as root, set
STET_NO_BROWSER_SANDBOX=1. Some tests measure the layout in pixels, so other fonts can fail them.
AGENTS.md says which tests are where.

### What's proved

These rules must always hold, and are proved for every bench that the page accepts. The files are in
site/src, and the headings in quotes are under "The rules". Two gaps apply throughout:

- The proofs cover working out the figures and the verdict. That each control makes the right change,
  and that the page shows what was worked out, are only tested.
- Which columns the slip speaks of is proved, but what it calls them is proved only for one lot named
  alone. A blend's name, the list of names in a tie, and all letters and colors are only tested.

The proved rules are these:

- **A lot's amount supplies the original's acid,** and a gram less wouldn't (scaling.stet). Its cost,
  to the nearest cent, comes from that amount. It covers exactly the whole batches that its stock has
  the acid for.
- **A blend's two amounts bring at least the original's acid** (blending.stet). Its alpha acid,
  scores, amounts, costs and batches are as "Blends" says. The right lots are picked out as short, or
  as running out first.
- **A blend uses its two lots as they now stand,** the earlier first, each at its chosen share
  (bench.stet).
- **The best blend is found whenever any covers a batch** (best.stet). It covers one itself, and no
  other that does beats it, by its total or by the rules for ties. The best single lot has the highest
  total of the lots in the running.
- **Each mark is what the table in "Marks and totals" says** (marks.stet). Too much of an aroma loses
  as much as too little. Cost and supply come from the scaled figures, and a lot is never marked down
  for being stronger, cheaper or more plentiful.
- **Each total equals its six contributions,** and each of those is a mark times its weight
  (weights.stet).
- **The rule in "A short column" holds** (columns.stet, leaders.stet). A column is called short exactly
  when it can't cover one batch, and the figure given is what its stock lacks.
- **The stamp is on every column with the highest total in the running, and no other** (contest.stet,
  columns.stet). It's "Best stand-in" if there's one, and "Tied for first" if there are several. The
  others in the running are behind by the difference in their totals.
- **The slip's winners are the stamped columns** (verdict.stet). If they tie because every weight is
  zero, it says that instead. It adds the batches covered exactly when a sole winner covers too few.
- **The smallest change is the smallest** (overtaking.stet, upset.stet, verdict.stet). It takes the
  stamp off a winner, no change of fewer notches does, and one is offered whenever one exists. It moves
  a single slider if that takes no more notches. The sentence gives its size, and who would then win.
  The words for each slider's move are proved, but putting them into the sentence is only tested.
- **A notch belongs to a column exactly when sliding there would make it "Best stand-in"**
  (columns.stet).
- **Changing a weight changes no other part of the bench, and no mark** (bench.stet, columns.stet).
- **Adding or removing a column, or changing a blend's shares, leaves the rest as they were,** and in
  order (bench.stet). The exception is that a removed lot takes its blends with it. That it takes no
  other blend is only tested.
- **"Leaders only" puts away just the columns that its rules say,** and never a stamped one
  (leaders.stet). Those that stay are unchanged and show once, and with the switch off they all stay,
  in order. That the switch leaves the bench and the slip alone is only tested.
- **After an entry, the columns are those in "A column that comes back", in that order**
  (leaders.stet). A new weight, or a column that's added or removed, ends that. Keeping note of what
  was on show, and dropping that note for Undo, Redo and the switch, are only tested. So are the
  columns' places and widths in the window.
- **The columns, the leaders, the slip, the notches and the best blend always get worked out,** with no
  crash or endless loop, unless memory or stack runs out.

### What's only tested

by_hand.tests has a plain model of the comparison, which calls none of the page's rules. It also
makes close benches, on which lots and blends often tie or miss a batch by a gram.

- The rest of the slip's wording is tested, such as the reason it gives when nothing would change the
  winner. The whole slip is compared with the model's, on close benches and on any that Stet draws.
- All that's drawn is tested, and so is state.stet, which feeds it. On 24 close benches, with and
  without blends, page tests read back the totals, contributions, standings, thumb index and notches,
  and compare them with the model. Others compare the amounts, costs, bars, aroma drawings and casks
  with answers worked out by hand.
- Page tests cover the worked example, reading what's typed, the two forms, saving and leaving, older
  saves, two tabs (even if one has missed a save), Undo, touch, the layout and printing.
- They check that no control on the left-hand page scrolls the book, that the Tab key brings each
  control into sight, and that the thumb index brings each column.
- They check that a figure which isn't kept is reported in sight, for each field, and for the keys,
  clicks and changes of window or tab that finish an entry.
- They cover the "Leaders only" switch, its line, which column a phone turns to, and that a control
  stays under her hand. The columns that stay are compared with the model's, on close benches, and in
  order after each step of four random sessions in two tabs.
- They check that no entry moves a column sideways or changes its width, for random entries in five
  widths of window, with the book turned to either end, and for the widest entry in each field.
- test/printout.mjs reads the aroma drawings back from each sheet of a PDF, and test/sliders.mjs
  measures a slider's frame and ring at every notch in pictures.

### What's checked at run time

- The limits on each figure (hops.stet) are checked as it's typed, and as a saved bench is read.
- That each blend is of two different lots on the bench (bench.stet) is checked as a bench is read or
  changed.
- So are a few indexes in the views, and that a new id doesn't overflow, which only a save that's been
  edited by hand could cause.

## The rules

With those that are proved above, these are what the page has to do beyond SPEC.md.

### Amounts and batches

- Scaling matches the weight of alpha acid, and takes the boil to be the same. Aroma is scored as
  it's sniffed, and isn't scaled. Amounts are in kilograms, and prices in dollars.
- An amount is rounded up to the gram, but batches are counted before that. So a batch counts if the
  stock has the acid for it, and 5 kg covers three batches of 1⅔ kg, which shows as 1.667.

### Marks and totals

| Mark | How it's earned |
|-|-|
| Citrus, pine, fruit and earthiness | Matching the original's score earns 10, and each step away loses 2. |
| Cost | A batch at the usual cost earns 5, at half of it 7.5, and at double 2.5. It's rounded to the nearest tenth, and from halfway toward 5. |
| Supply | It's the share of the batches wanted that the candidate covers, rounded down to a tenth of a mark. Any more earns nothing. |

- Nothing is rounded after the marks, so the figures that are shown are the ones that decide.
- A candidate is marked against the original alone, so adding or removing one never changes another's
  total.

### The winner and the smallest change

- Equal totals share the win, even if one is cheaper. Marks are in tenths, so two lots that differ
  only in costing $34.00 and $33.80 can tie at any weights.
- The size of a change is the number of notches moved, over all six sliders. It has to put another
  column ahead, and not just level, so the slip can say two notches where one would make a tie. If
  several share the win, it's the smallest change after which one of them loses.
- Each notch of a slider is in the color of the column that would win there.

### A short column

A short column stays on show with its reason, and never wins, whatever its total. Under "Leaders only"
it's never put away, even if that pushes a leader off the edge of the window. It counts as ahead of
none, so it never takes a leader's place among the first three.

### Blends

- A blend is of two different lots, with shares by weight from 10% to 90% in tens. Its column comes
  after the lots, and its shares can be changed there. All else in it follows its lots.
- It's marked, stamped, saved, undone and printed as a lot is, and it goes when either of its lots does.
- Its alpha acid and scores are its lots', averaged by the shares, and aren't rounded.
- A batch takes the weight of blend that brings the original's acid. Each lot's share of that is
  rounded up to the gram, and priced to the nearest cent. The weight and cost are the sums of the two.
- It covers the whole batches that both stocks allow, counted before rounding. Every column is judged
  on its lots' whole stock, so a lot that's short by itself may be part of a winning blend.
- The thumb index calls its lots by their letters, as in "50% A, 50% B".
- The same blend can be added twice. The slip then adds its letter, as in "(blend E)". A lot that has
  a namesake keeps its own letter inside a blend's name and figures.
- **Add a blend** opens on the blend with the highest total of those that cover a batch. Ties go to the
  cheaper batch, then the earlier letters, then the larger share of the earlier lot. If no blend covers
  a batch, it opens on even shares of the first two lots.
- That form opens afresh each time, so a choice that wasn't confirmed isn't saved. If another tab
  removes a lot that's chosen in it, it says so, and adds nothing.

### Leaders only

- While the switch is on, a column is put away if three or more others are ahead of it, so those that
  tie for third place stay. The rest keep their letters and colors.
- A line above the book names those that are put away, each with its letter and color. They're still
  on the bench, for the slip, the notches and **Add a blend**.
- The thumb index, a phone and a printout show the same columns as the book, in its order.
- A column is as wide as with the switch off, so the leaders needn't fill the right-hand page. One that
  doesn't fit is reached by scrolling, or by the thumb index.
- If the column that faces the original on a phone is put away, the book turns to the first that stays.
  It doesn't turn back when that column returns.
- The switch is off when the page opens, and isn't saved, shared between tabs or undone. Adding a lot
  or a blend by its form turns it off. It stays on when a column comes by Undo, Redo, bringing back
  the example, or another tab.

### A column that comes back

Under "Leaders only", an entry can bring a column back at once, but never puts one away. That goes for
the original's entries too, the batches wanted included, and for an entry that comes from another tab,
even by that tab's Undo.

The column that comes back stands after those on show, and any that come back together go in the order
of their letters. Those on show keep their places and widths, even if they no longer lead, and the
book doesn't scroll sideways.

That lasts until the next change of any other kind, such as a weight, Undo, or turning the switch on
again. Then the columns that no longer lead are put away, and the rest return to the order of their
letters.

### Typing

- A figure that's still being typed is kept before a slider or **Try it** can put its column away. A
  click on a field's unit doesn't finish its entry.
- If what she types can't be read, the field goes back to its old figure, and says how to write it.
- A warning also stands on the slip, and names the hop and the figure. It shows wherever the book has
  turned or scrolled, even while its field is in sight, and an open form shows it at its top. It
  doesn't cover the slip or move a slider.
- Each field has its own warning, and the newest is first. It goes when she dismisses it, returns to
  the field, finishes another entry there, or removes the lot. Coming back from another window doesn't
  count as returning.
- If another tab's change puts a column away as she's typing in it, the entry isn't kept, since it may
  be half a number. The warning says so.

### Scrolling and the layout

- A slider doesn't move under her hand as the leaders change, and the scores don't move up or down.
  Nor does a tab or a remove button that she's pressing. If what's above them changes height, the page
  scrolls to make up for it, or at its very top leaves a gap under the line until another kind of
  change.
- A scroll that begins on a slider isn't a change, and nor is a tap on the notch that it's already at.
  The book stays where it was turned.
- Using a control on the left-hand page that's in full sight scrolls nothing. Any control that's
  reached by the keys, or typed in, comes into sight, and Tab brings a slider's focus ring with it.
- A slider's frame and its focus ring are whole, and the same shape at every notch.
- Any tab of the thumb index turns to its column, even the one that's selected.
- On a phone, one column faces the original at a time, and at 390 by 800 the example's first screen
  shows a slider. A window 1280 wide fits five columns beside the original.
- A word in the original's name that's too long for the left-hand page is broken across lines, so that
  it moves no column.

### Saving and Undo

- The bench and a half-filled form for a new lot are saved in the browser. It asks before she leaves a
  figure unfinished or a change unsaved, though a phone may not.
- A change can be undone until she reloads, or changes the bench in another tab.
- Clearing the bench, removing a lot and bringing back the example don't ask first. They offer Undo.

### Printing

- A printout shrinks to fit every column that shows, and those share the whole right-hand page, even
  under "Leaders only".
- Heads that are repeated on a later sheet have the first sheet's drawings.

## Limits

- Stet's pages are experimental, and this one has only been tried in Chromium. It's made for windows at
  least 360 wide.
- The bench has no backup. A browser that's killed can lose the last minute's changes. A save that
  can't be read is set aside in the browser, where the page has no way to get it back.
- A slider stays under her hand, even if the slip grows over it. The page doesn't scroll to uncover it.
- There's one known fault. Under "Leaders only", a drag that ends on the notch where it began puts away
  the columns that no longer lead, but a scroll that then begins on a slider brings them back.

## Stet's parts

The page uses the starter's look, icons, dialog, toasts, tabs, tooltips and extra/undo. It leaves these:

- extra/data_table has a row for each record, to sort and filter. Here a record is a column, and each
  row is a different kind of figure or control.
- extra/sortable isn't needed, since the order of the lots makes no difference to the result.
- combobox and the menus' Select could list a blend's lots and shares. But those are short lists of
  plain text, which the browser's own select suits.
- A toast could report a figure that isn't kept. But toasts float at a fixed height, where they'd cover
  a tall slip.
- A field that's tied to a Decimal refuses a bad figure with only "This isn't valid". entries.stet
  reads the figures instead, and says what to write.
