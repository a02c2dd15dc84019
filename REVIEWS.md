# Reviews

## 2027-01-08, at 5730a21

Two bugs, neither of them in the arithmetic. "The six columns" are the ticket's: the example, with
Morning Star's stock at 5 kg, and blends E (50% A, 50% B) and F (50% B, 50% C).

### Bugs

**1. With "Leaders only" on, a figure that can't be read can be dropped without a word.**

- Input: the six columns, with the switch on. Type `25 Kg` over Morning Star's stock, and without
  pressing Enter, click its citrus score of 3.
- Right answer: the page says that the figure wasn't kept. With the switch off, the same steps show
  "“25 Kg” wasn’t kept", and how to write it. She needs to know, since the figure decides the winner:
  with `25`, Morning Star stays, and wins at 217.2.
- What it did: Morning Star was put away at 194.7, on its old 5 kg, and the slip named blend E, at
  213.2. There was no warning on the page, then or after the switch was turned off.
- The warning is also lost when a slider, **Try it** or the switch itself puts the column away. For a
  slider, type `1,500` there and click supply weight 10.

**2. The thumb index doesn't turn to the tab that's already selected.** This one is small.

- Input: the six columns at 1024 by 768, with the switch off and A's tab selected, as after a reload.
  Scroll the book to its right end, and click "A Wren’s Early" in the index.
- Right answer: the book turns to A, since the index is for turning to a lot that's out of sight.
- What it did: nothing. A stayed out of sight with its tab selected. Clicking B and then A works.

### For the owner to decide

- **Should a lot be put away while she's still scoring it?** The ticket's case 6 asks for that, but the
  next lot's scores come up in the same place. With the six columns on a phone and the switch on, I
  tapped Morning Star's citrus 3, and then where its pine 1 had been. That changed Wren’s Early's pine
  from 2 to 1. The name and color above the scores do change, and Undo takes it back.
- **Should short lots stay under "Leaders only"?** This is README.md's open question, and the cost is
  real. With three short lots entered before the example's four, the switch puts nothing away. At 1280
  wide, three of the five columns in sight are ones that can't win, and the third leader is off the edge.

### What I tried

All of it was on the released site, in Chromium.

- 400 random benches, with many ties, stocks a gram short and figures at their limits, against a model
  of my own. Amounts, costs, batches, contributions, totals, stamps, notches, leaders, the best blend
  and **Try it** all agreed. So did the size of the smallest change, against a search of the weights.
- Drags by mouse and by finger on 140 benches with the switch on, in nine sizes of window, and scrolls
  that begin on a slider. No slider moved under the hand.
- Double clicks and taps, a half-typed figure before most kinds of control, 26 ways to write a number,
  and names that are blank, alike, right-to-left or markup.
- Removing, clearing and bringing back the example, and then Undo or a reload. A second tab, and a save
  cut short. Those do as the owner has decided.
- Printouts of 3 and 31 columns, which fit the paper. A bench of 100 lots opens in under two seconds.
- Five columns at 1280 wide overflow by 8 px where the window's scrollbar takes up room. I didn't count
  that as a bug.
