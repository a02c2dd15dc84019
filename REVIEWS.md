# Reviews

## 2027-01-08, at 5730a21

Two bugs, neither of them in the arithmetic. "The six columns" are the ticket's: the example, with
Morning Star's stock at 5 kg, and blends E (50% A, 50% B) and F (50% B, 50% C).

### Bugs

**1. With "Leaders only" on, a figure that can't be read can be dropped without a word.**

- Input: the six columns, with the switch on. Type `25 Kg` over Morning Star's stock, and without
  pressing Enter, click its citrus score of 3.
- Right answer: the page says that the figure wasn't kept. With the switch off, the same steps show
  "“25 Kg” wasn’t kept", and how to write it. She needs to know, since the figure decides the winner:
  with `25`, Morning Star stays, and wins at 217.2.
- What it did: Morning Star was put away at 194.7, on its old 5 kg, and the slip named blend E, at
  213.2. There was no warning on the page, then or after the switch was turned off.
- The warning is also lost when a slider, **Try it** or the switch itself puts the column away. For a
  slider, type `1,500` there and click supply weight 10.

**2. The thumb index doesn't turn to the tab that's already selected.** This one is small.

- Input: the six columns at 1024 by 768, with the switch off and A's tab selected, as after a reload.
  Scroll the book to its right end, and click "A Wren’s Early" in the index.
- Right answer: the book turns to A, since the index is for turning to a lot that's out of sight.
- What it did: nothing. A stayed out of sight with its tab selected. Clicking B and then A works.

### For the owner to decide

- **Should a lot be put away while she's still scoring it?** The ticket's case 6 asks for that, but the
  next lot's scores come up in the same place. With the six columns on a phone and the switch on, I
  tapped Morning Star's citrus 3, and then where its pine 1 had been. That changed Wren’s Early's pine
  from 2 to 1. The name and color above the scores do change, and Undo takes it back.
- **Should short lots stay under "Leaders only"?** This is README.md's open question, and the cost is
  real. With three short lots entered before the example's four, the switch puts nothing away. At 1280
  wide, three of the five columns in sight are ones that can't win, and the third leader is off the edge.

### What I tried

All of it was on the released site, in Chromium.

- 400 random benches, with many ties, stocks a gram short and figures at their limits, against a model
  of my own. Amounts, costs, batches, contributions, totals, stamps, notches, leaders, the best blend
  and **Try it** all agreed. So did the size of the smallest change, against a search of the weights.
- Drags by mouse and by finger on 140 benches with the switch on, in nine sizes of window, and scrolls
  that begin on a slider. No slider moved under the hand.
- Double clicks and taps, a half-typed figure before most kinds of control, 26 ways to write a number,
  and names that are blank, alike, right-to-left or markup.
- Removing, clearing and bringing back the example, and then Undo or a reload. A second tab, and a save
  cut short. Those do as the owner has decided.
- Printouts of 3 and 31 columns, which fit the paper. A bench of 100 lots opens in under two seconds.
- Five columns at 1280 wide overflow by 8 px where the window's scrollbar takes up room. I didn't count
  that as a bug.

## 2027-01-08, a second review, at 7a038be

Three more bugs, all in what's shown. None loses an entry, or changes a total or the winner. The code
is as it was for the review above, so its two bugs still stand. "The six columns" are the same.

### Bugs

**1. Using the left-hand page scrolls the book away from the columns that she has turned to.**

- Input: the six columns on a tablet, at 1024 by 768 with touch, and the switch off. Tap F in the thumb
  index, so that D, E and F are in sight. Drag the cost weight from 4 to 8 with a finger, and lift it.
- Right answer: D, E and F stay beside the original, as they do when a mouse or the keys move the
  weight. She turned to them to watch what a weight does, and the slider was already in full sight.
- What it did: as the finger lifted, the book jumped back to A. The winner, E, went out of sight with
  F. A tap on a slider does it too, and E and F also go at 820 by 1180 and at 844 by 390.
- Typing in the original's fields does the same, with no touch. At 1024 by 768, click F in the index,
  and type `35` over the original's price. The book slides 142 px, which hides most of F, and it slides
  further with each field that she types in.
- On a phone, at 390 by 800, a tap on a slider that's 5 px above the slip scrolls the page by 30 px.

**2. On a printout's second sheet, every aroma drawing is empty.**

- Input: the ticket's case 7. With the six columns and the switch on, print to PDF on Letter paper,
  upright. The book runs onto a second sheet, which repeats the columns' heads.
- Right answer: the repeated heads have the same drawings as the first sheet's, or leave them out.
- What it did: each has its four labels and its center dot, but no bracts, as if every score were 0.
  The original's still says "Its aroma is traced in dashes over each lot’s", and there are no dashes.
  The first sheet is right. Seven columns printed sideways, with the switch off, do the same.

**3. With "Leaders only" on, the focus is lost if an entry puts away the field that she's moving to.**
This one is small.

- Input: the six columns at 1280 by 900, with the switch on. Type `6` over Morning Star's alpha acid,
  and without pressing Enter, click its price. The 6 is kept, and the column is put away. Press Tab.
- Right answer: she carries on in the Particulars, as she does if she ends the entry with Enter or Tab.
  book.tests has the rule as "the focus stays in its row when its column is put away".
- What it did: nothing had the focus, and Tab scrolled the page to its top and landed on **Undo**.

### For the owner to decide

- **Should a refused figure be announced outside its own column?** On a phone, with the switch off,
  type `1,500` over Morning Star's stock and tap E in the thumb index. The book turns, and the slip
  goes by the old 5 kg. "“1,500” wasn’t kept" is only seen if she turns back to Morning Star. Whoever
  mends the first review's bug 1 should try this too.
- **Does the page have to fit a phone 320 wide?** There the form for a new lot hides each score of 5
  past its right edge, until the form is scrolled sideways. It fits at 360.

### What I tried

All of it was on the released site, in Chromium. I left the arithmetic to the review above.

- 1,440 random key presses in the book, with the switch on and off. After each, the sliders, scores,
  shares and finished fields matched the save. Undo led back to the first bench, and Redo to the last.
- Leaving and coming Back, with and without the browser's page cache, after another tab had changed the
  bench. No old value came back. With storage full, the page warns, and asks before a reload.
- The form for a new lot by keys alone, with an input method, and open in two tabs. It adds one lot.
- Enter held down on Remove and on **Try it**, the browser's own Ctrl+Z, and plain HTTP.
- Dark mode, high contrast, and PDFs from a dark page and from a book that was scrolled sideways.
- Tablets, phones on their side, and long names in a tie, where the slip takes up to 55% of a small
  screen. A pinch that begins on a slider moves it and doesn't zoom. I didn't count either as a bug.
- 40 lots and 39 blends, many of them tied. A slider and the blend form each answer within a second.
