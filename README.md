# Choosing a Stand-In Hop

A page for a brewer whose usual hop has run out. The original is on the left-hand page of an open
book, and the sample lots stand in columns facing it, each judged at the amount that the recipe
would really need. It's written in Stet, whose pages are experimental, and has only been tried in
Chromium.

    stet run --watch    # serves it on port 8080, and needs Node 22.15 or later
    stet prove --thorough && stet test --thorough --scripts
    stet release        # writes the site to site/dist

## Using it

It opens on four invented lots. Slide a weight, and the slip at the foot says which lot wins, and
the smallest change that would pick another. Each notch of a slider is in the color of the lot that
would win there.

For your own hops, press **Clear the bench**, write over the original's scores and figures, and
**Add a lot** for each sample. Changes can be undone until you reload, and the bench is saved in
your browser. On a phone, one lot faces the original at a time.

## The scoring

A lot gets six marks out of ten. Each is multiplied by a weight from 0 to 10, and the total is their
sum. Nothing is rounded after the marks, so the figures that are shown are the ones that decide.

| Mark | How it's earned |
|-|-|
| Citrus, pine, fruit and earthiness | They're scored from 0 to 5. Matching the original earns 10, and each step away loses 2. |
| Cost | A batch at the usual cost earns 5, at half of it 7.5, and at double 2.5. |
| Supply | It's the share of the batches wanted that the lot covers. Any more earns nothing. |

Where the brief is silent, these were decided:

- The size of a change is the number of notches moved, over all six sliders. It has to put another
  lot ahead, and not just level. Of two that are as small, one that moves a single slider is chosen.
- Lots with equal totals share the win. The sentence then gives the smallest change after which one
  of them loses.
- A lot is marked against the original alone, so adding or removing one never changes another's
  total.
- Scaling matches the weight of alpha acid, and takes the boil to be the same. Aroma is scored as
  it's sniffed, and isn't scaled. Amounts are in kilograms, and prices in dollars.

## What's proved

These hold for every bench that the page accepts. They're about the functions that work out the
figures, whenever those return. The files are in site/src.

- **Scaling** (scaling.stet). A lot's amount supplies the original's acid, and a gram less wouldn't.
  Its cost, to the nearest cent, and its whole batches come from that amount.
- **A short lot stays, and never wins** (contest.stet, columns.stet). Every lot gets a column, and
  is called short exactly when its stock has too little acid for one batch. If any lot isn't short
  there's a winner, and no lot in the running has a higher total.
- **Each total equals its contributions** (weights.stet), and each of those is a mark times a weight.
- **Changing a weight changes nothing else** that was entered (bench.stet), and no weight has a part
  in any mark (columns.stet).
- **Too much of an aroma loses as much as too little,** and closer earns more (marks.stet). A
  cheaper batch, or more batches, never earns less.
- **The smallest change is the smallest** (overtaking.stet, upset.stet). It unseats a winner, no
  setting of the sliders that's fewer notches away does, and one is found whenever one exists.

## What's only tested

- The exact value of each mark, that each is made from its own note or figure, and the counting of
  notches, which the claims share with the code.
- All the wording, including that the sentence describes the change that was found, and how far
  short or behind a lot is.
- All that's drawn. Page tests read back the totals, contributions, bars, slider tracks, aroma
  drawings and casks, and compare them with answers that were worked out by hand.
- Reading what's typed, the form for a new lot, saving, two tabs, Undo and the phone's layout.

## Stet's parts

The page uses the starter's look, icons, dialog, toasts, tabs, tooltips and extra/undo. It leaves:

- extra/data_table, which has a row for each record, to sort and filter. Here a record is a column,
  and each row is a different kind of figure or control.
- extra/sortable, since the order of the lots makes no difference to the result.
- Fields tied to Decimals, which refused a bad figure with only "This isn't valid". entries.stet
  reads them instead, and says what to write.
