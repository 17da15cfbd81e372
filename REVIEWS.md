# Reviews

## 2027-01-08, of cdc5618

One small bug, in print. No wrong figure was found in the order, the bill or the CSV.

### What was tried

All of it was on the built page, in Chromium.

- 120 random plans against a separate model, written from "How it counts", that adds up each day and
  tries every allowed order. They had own counts, February 29, tied models, and budgets of 0, exactly
  enough and one short. The CSV, the bill's net and date, each site's date, each year's balance and the
  button's pick all agreed.
- Odd counts, dates and names, German, French and Arabic settings, the largest figures, and 1,000
  groups, where an edit took under a second.
- Double presses, Undo and Redo, an edit during a search, two tabs, a killed browser and full storage.
- Replacing a plan and getting it back, plan files that were cut short or inconsistent, and a damaged save.
- Printing the statement, a 45-line order and a line's sheet to PDF.

### Bug

**A printed sheet can give a switch date that its figures aren't for.**

- *Input:* in the example, open Video encoding 2021 and type 2029-07-01 as its switch date. Without
  pressing *Set*, print from the browser's own menu.
- *Right answer:* the line's real date, 2027-04-01, since every figure on the sheet is counted from it.
  A line that did switch on 2029-07-01 would break even on Jan 15, 2031.
- *What it did:* the paper says "Switch date 07/01/2029" beside "Breaks even on Aug 31, 2028", ten months
  before the switch. Nothing on it says that the date wasn't set, and the real one isn't written anywhere.

### For the owner to decide

README.md names each of the first four, and none is counted as a bug.

1. **The line doesn't always buy your count,** though the ticket says that it does, from 1 up. For Video
   encoding, 684 is refused. Set 720 and raise the headroom to 32%, and it buys 723, which is no longer
   the quoted number. The order and the sheet say so, but the bill and the CSV just count 723. This is
   README.md's open question.
2. **More money can pick an order that saves far less.** Add a model to the example that does 1,000 work
   at 100 to 500 W, takes 1,000 kg, lasts 2 years and costs 20,000. A budget of 25,000,000 picks
   −12,507.0 t for 23,775,800. A budget of 30,000,000, or none, picks −7,915.6 t for 28,400,000, and
   that's called the lowest-carbon order. Only "How it's counted" warns of it.
3. **Two tabs can lose a change without a word.** When a script changed a different line's model in each
   at the same moment, one change was lost in 5 tries of 10. A person is unlikely to be that quick.
4. **A large fleet can get no pick within a budget.** That happened with 300 groups, 23 models and
   200,000,000, and with 100 large groups of one kind. It said so within 3 seconds, and changed nothing.
5. **Some typing is dropped without asking:** a budget that isn't set, on going to Fleet, and a count
   that isn't set, when the line gets another model.
6. **A tab that failed to save can stay that way.** If another tab changes the plan while the storage is
   full, the first saves nothing more, even once there's room. It goes on saying so, and asks before a reload.
7. **Two rough edges.** A switch date in 1999 or 2101 is refused with just "This isn't valid.", which
   doesn't give the range. On paper, a long order can split a line across two sheets.

The sources' intensities are still unchecked, since the IPCC's report wasn't at hand.

## 2027-01-08, a second review, of c1ded37

No new bug was found. The code hasn't changed since the review above, so its bug and its points stand.

### What was tried

All of it was on the released page, in Chromium, in places that the first review doesn't list.

- A line's sheet and a kept group's advice, for 100 random plans, against a separate day-by-day model:
  each model's net, date, cost and figure, the recommendation, the swap at each site, the watts, the
  intensity that payback needs and the headroom warning. The only difference was a fair reading: June 30
  is "month 6" of a life that began on December 31, where the model said 7.
- About 500 random edits, deletions, picks, Undos and opened plans. After each, the statement matched a
  newly opened tab's, and so did 102 sheets.
- The forms for sites, groups and models: starting from empty, figures that limit each other, decimal
  commas and points, "Use the same mix later", and a record that another tab changes or deletes meanwhile.
- Plans saved by three earlier builds, and a tab of each left open beside today's. None overwrote a newer plan.
- The Back button, a frozen tab, blocked storage, midnight, time zones from −11 to +14, a site in a
  subfolder, and a search whose script fails to load and then comes back.
- Sorting the order, changing a sorted line by the keyboard, reading the chart, and repeated Escapes.
- Names like formulas in the CSV, and plan files with other encodings, repeated keys or unknown fields.
- Widths from 320 to 1,400 px with long names, and PDFs in dark mode and of Fleet, Models and Sites.

### For the owner to decide

None of these gives a wrong figure, and none is counted as a bug.

1. **The order on screen can hide which model a line buys.** Rename Heron "PowerEdge R660" and Condor
   "PowerEdge R760". Even in a window 1,920 px wide, all four lines read "PowerEdge R…", though they buy
   two different models. The sheet, the printout and the CSV give a model's whole name.
2. **Two models can have the same name.** Heron can be renamed "Condor 2S" without a word. The order and
   the CSV identify a model only by its name.
3. **A pick that arrives late can drop typing.** With 226 groups and a budget of 300,000,000, press the
   button, open Messaging while it says "Picking…", and type a count without setting it. The pick takes
   that line off the order, and the sheet closes without asking.
4. **The headroom slider lags on a large order.** With 300 lines on 100 dates, 20 quick presses of an
   arrow key took 7.6 seconds to catch up. With 1,000 lines on 730 dates, one press took 2 seconds.
