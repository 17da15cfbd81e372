# Server Replacement Carbon Bill

This page helps a fleet planner decide which old servers to retire. New servers use less power, but
building them emits carbon. The page sizes each purchase, sets its manufacturing against the electricity
that it saves, and shows when it breaks even, if it ever does. It has no server, and keeps your plan in
the browser. It's written in Stet, whose pages are experimental.

## Start it

With Stet and Node 22.15 or later, run this and open http://127.0.0.1:8080.

    stet run --watch

The page opens on a made-up example, whose bill nets −7,756.6 t. A minus is carbon that's saved, against
keeping the old machines. These steps give the same figures on any day.

1. The line for Messaging 2018 doesn't break even within its life. Press the **×** at its end to take it
   off the order. The bill now nets −8,378.5 t, breaks even on Sep 13, 2028, and costs 14,404,200.
2. Press **Undo**, and the line comes back.
3. Take Photo cache 2020 off instead. That line did pay back, so the bill nets only −6,621.0 t. It
   breaks even on Nov 11, 2028, and costs 13,000,000.

If you've changed the plan already, first choose *Load the example* under *Save and more*. If you can't
see the **×**, widen the window (see "Its limits").

## Plan your own order

1. Enter your figures under **Sites**, **Fleet** and **Models**. A *group* is servers of one kind that you
   own, and a *model* is one that you could buy. Prices are optional.
2. On the **Statement**, press *Replace* on a group to give it a *line* on the order, and then choose its
   model and set the headroom. Or press *Pick the lowest-carbon order*, after setting a budget if you have
   one. The bill, the chart, and the totals for each site and year follow at once.
3. Press a line's name to open its *sheet*. There you can set its switch date or count, check its
   arithmetic, and see how it would do with another model or at another site.
4. Use *Save and more* to save the plan to a file, export CSV, print or start empty.

## What's proved, and what's only tested

The proofs cover the arithmetic and the changes to a plan, for every input. The page around them is only
tested, and that gap applies to every rule below. It includes all that you see on screen and in print,
and whether each form and button asks for the right change.

Working out the lines and their dates is proved never to crash. The other proofs say that an answer is
right if there is one. The tests compare with answers that were worked by hand, and with slow models.

### The three rules of SPEC.md

1. **Replacement counts are whole machines that cover the stated work with the required headroom.** It's
   proved that each group on the order has exactly one line, and that the line buys enough, whoever set
   the count. *The page's count* is proved to be the fewest that are enough. Headroom goes on top of the
   peak work, so 25% means capacity for 1.25 times the peak, and not a quarter of the capacity left free.
   One figure covers the whole order.
2. **Emissions from building machines already owned never count as a saving.** It's proved that they
   change no line's bill on any day, and that a line which saves no power repays nothing.
3. **A line that doesn't break even within the new machines' life says so.** It's proved that a line's
   date is the first day of that life by whose end it's repaid, and that it stays repaid. It has no date
   only if there's no such day. An exact tie counts as repaid.

The other rules follow by subject.

### Counting carbon

The old machines are taken to last as long as the new ones would, on the same work. A second
replacement, failures, growth, resale and disposal are left out. These rules are **proved**:

- A machine's power rises in a straight line from idle to full load. All the machines are on, and share
  the average work. Their total is multiplied by the PUE of the group's own site, and rounded to a watt.
- A mix is weighed by the IPCC AR5 life-cycle medians, which have no figure for oil. Its intensity is
  exact, in hundredths of a g/kWh. A site moves in equal yearly steps between its two mixes, and each year
  between them is rounded to the nearest hundredth, halves up.
- Manufacturing is charged on the switch date, and a line is counted from then to the eve of the
  anniversary that ends its life. A life that starts on February 29 ends on February 27, or February 28
  in a leap year. That's the shorter reading, so no line pays back on a day that it might not have.
- A total is the exact sum of its lines, in all and for each year. It breaks even on the day that it gets
  out of debt for good, since a later purchase can put it back in. It has no date just when it ends in debt.
- The intensity that a line needs in order to pay back is rounded up to a hundredth.

It's **only tested** that the right lines go into a site's total, and that carbon is rounded from
micrograms to a tenth of a tonne just to be shown. So are the bill's numbers of machines retired and
bought, and of lines that don't break even.

### Your own count

To order by the rack, or with spares, type *Your count* on a line's sheet, and press its *Set* or Enter.
It's a whole number from 1 to 1,000,000, and a blank goes back to the page's. These rules are **proved**:

- A line buys your count if that's at least the page's, and otherwise the page's. Its carbon, date and
  costs all come from the count that it buys, so all those machines are built, paid for and on.
- Your count is cleared when the line gets another model or comes off the order, and by the lowest-carbon
  button. Choosing the same model keeps it, and so does a change to the headroom, the group, its site or
  the model's figures.
- Models are ranked and offered at the page's counts, and never at yours.

These are **only tested**:

- A count below the page's is refused when it's typed. To buy fewer, lower the headroom or the peak work.
  If the page's overtakes yours later, yours is remembered, and the line says so until it's enough again.
- The order and the sheet mark the count as yours and give the page's beside it, on screen and in print.
  The sheet uses yours at the other sites too, but its list of models and a kept group's advice don't.
- Your count is saved with the plan, and outlasts a new switch date.

### Switch dates and kept groups

It's **proved** that a group remembers its switch date when it's taken off the order, by hand or by the
lowest-carbon button, and that the button uses that date. So trying another budget loses none. It's also
proved that a kept group counts as short of headroom just when its machines don't cover its peak plus the
headroom, so exactly enough isn't short. The headroom that it has is rounded down to a whole percent.

These rules are **only tested**:

- A kept group shows the date that it remembers, and its advice and *Replace* use it. A group that has
  none switches on the first of next month.
- The order shows every line's switch date, on screen and in print. One that's before today, by your own
  calendar, is marked "in the past". It's still allowed, and savings are counted from it.
- A kept group that's short of headroom says so. That changes no advice or bill.

### The recommended model

These rules are **proved**:

- A model is recommended only if it pays back within its own life, from the group's switch date. Those
  that do are compared over one period, which is the shortest of their lives.
- A model's *figure* is its electricity against the old machines over that period, plus its manufacturing
  times the period's years over its life's. The lowest exact figure is recommended, and a tie goes to the
  first in the plan's list of models.
- A longer life never lets a model beat one that pays back, draws less and takes no more to build for
  each year of its life.
- If no model pays back, the one that's named for a kept group is the one that adds the least.

The figure only ranks models. Bills, dates and "would save" charge all the manufacturing, and run for the
model's own life. It's **only tested** that the sheet gives the figures and marks the recommended model,
and that the list of models stays in the order that you added them.

### Costs and the budget

A price is a whole number from 1 to 10,000,000, and a budget is one from 0 to a trillion. Blank means
none. These rules are **proved**:

- A line costs its count times the price, and the order costs the sum of its lines. A price changes
  neither a line's count nor its carbon.
- If a line saves carbon, its cost per tonne is its cost over its exact whole-life saving, rounded to a
  whole number, halves up. A line that only ties has none.
- What's left of the budget, or how far the bill is over it, is exact. Exactly the budget isn't over.
- An unpriced line is never taken as free. The bill then costs "at least" the other lines' total, is never
  said to be within budget, and is said to be over only if that total is.

These are **only tested**:

- The order, the sheet, the advice and the CSV show costs. A plan with no prices or budget shows none, and
  its CSV's last two columns are blank.
- The budget is saved by *Set*, Enter or the lowest-carbon button. Going over it never blocks an edit or
  changes the order.

### The lowest-carbon button

These rules are **proved**:

- The pick has no line that adds carbon, and never costs more than a budget.
- With no budget, it's the *recommended order*. Each group gets its recommended model, and is kept just
  when none pays back.
- With a budget, every model needs a price, or nothing is picked. The recommended order is picked
  whenever it fits.
- Otherwise each group is kept, or replaced whole by a model that pays back. A model is passed over for a
  group if one that's ranked above it there would cost no more. Of those orders that fit, the one with the
  lowest exact net is picked, and then the cheapest, unless the search gives up.

These are **only tested**:

- A further tie always goes the same way, so a second press changes nothing.
- One Undo reverses a pick, and a press that can't pick leaves the order as it was.
- Nothing is picked while a refused budget is in its field.
- If the plan changes during a search, the pick is dropped, and the page says so.

### Editing a plan

Work, watts, kilograms, years of life and shares are whole numbers. The limits on each figure, such as
shares that add up to 100%, are **checked at run time**, when a form is sent or a plan is read. These
rules are **proved**:

- An edit changes only what it names, apart from the counts that are cleared and the dates that are
  remembered above. Deleting a group also deletes its line or its remembered date.
- A plan never refers to something that's been deleted.
- A model can't be saved under another model's name. Groups and sites may share names.
- Saving or deleting a valid group, model or site is refused only to keep the two rules above, and a
  refusal changes nothing.

Which names count as the same is **only tested**. Capitals and spaces at either end are ignored, and a run
of spaces counts as one. It's also only tested that a saved plan or a plan file with such a pair still
opens as it is, and asks for another name when either is next saved.

### Keeping your work

These rules are **only tested**, and the tests only imitate a browser's crash:

- Each change is saved at once, where it outlasts a crash. You're asked before you leave changes that
  couldn't be saved.
- Undo goes back 100 steps, until you reload or another tab changes the plan.
- You're asked before Escape, Close or a reload drops what you've typed. A budget that's typed and not
  set outlasts a visit to other screens, and a reload from any of them asks too.
- A plan file opens as the plan that was saved in it. A plan in the browser that can't be read is offered
  as a download, until your next change takes its place.

### The screen, the paper and the CSV

It's **proved** that a line's count, cost and break-even date are right in its row of the CSV, and that
the date is never left blank. The rest of the CSV is **only tested**, and so are these rules:

- Each line shows its model's whole name, at any width from 320 px.
- You can read any day's balance by pointing at a chart, or by tabbing to it and using the arrow keys.
- The statement names any group, model or site that's still unchanged from the example, whatever a
  model's price.
- The paper has every line, kept group, site, year and warning that the statement shows, and each can be
  read. A line, a kept group, a site's card and a year's row each stay on one page, also on a line's sheet.
- Every date and count on paper is the one that its figures were worked from. The statement and a sheet
  print no fields, so what's typed and not set isn't on paper. Printing neither sets it nor drops it.

## Its limits

- **A search can be too large.** It runs beside the page, and gives up after 10 million steps, which took
  3 to 4 seconds where it was measured. It then says so. Which plans it settles is only tested. With three
  models, that's any 11 groups. A varied fleet like the tests' `large_fleet` takes a third of a second for
  100 groups, and is settled at any budget up to 250 groups, or up to 1,000 at a budget of 60,000,000.
  Groups that all save about the same for their money are the hardest, and 40 large ones can be too many.
  The recommended order needs no search, so it's picked at any size if it fits.
- **The pick isn't always the lowest net on the bill.** Other switch dates aren't tried, and the bill
  counts each model for its own life, so one that lasts longer can net more than the recommended one. If
  that model is cheaper, a larger budget can show a smaller saving.
- **Some rounding remains.** The sources' figures are whole grams, a year between two mixes can be out
  by half a hundredth of a g/kWh, and the old and new machines' totals by half a watt each. That can
  still move a date, or decide a line that's as close as that.
- **The sources' intensities are unchecked.** They were written from memory. A claim and a test keep
  them from changing unnoticed, but nobody has compared them with the IPCC's report.
- **A switch date has to be from 2000 to 2100.** Any other is refused without giving that range.
- **A line's × is hidden in a window from 769 to 1,247 px wide.** It shows in a wider or a narrower one.
- **Two tabs can race.** If they change the plan within a few milliseconds of each other, one change
  can be lost.
- **Typing on a sheet can go without asking.** A count that isn't set goes when its line gets another
  model, and a date when another tab sets one. Both go if the line comes off the order.
- **A tab that failed to save may stay that way.** If another tab changes the plan while the storage is
  full, the first saves nothing more, even once there's room. It goes on saying so, and asks before a reload.
- **The headroom slider lags with hundreds of lines.** Where it was measured, 20 quick presses of an arrow
  key took nearly 8 seconds to catch up on 300 lines, and one press took 2 seconds on 1,000.
- **Only Chromium has been tried.** It printed to PDF, upright with its usual margins, on Letter and A4.
  Other papers and margins weren't tried, and nor was a real printer.

## The code

    stet test            # some of the tests need Chromium
    stet test --scripts  # also prints to PDF, and reads that back
    stet prove
    stet release         # writes the site to site/dist

| In site/src | What it has |
|-|-|
| rules/ | The arithmetic, the plan and their claims, with no state or views. rules/proofs/ has the longer lemmas. |
| store.stet | The saved plan, what follows from it, and Undo. |
| pick.stet | What the lowest-carbon button does and says. rules/picking.stet works out its order. |
| calendar.stet, leaving.stet | Today's date, and the question before a reload loses work. |
| app.stet, screen.stet | The page's frame, and its four screens' names. |
| views/ | The statement, a line's sheet and the toolbar. |
| editors/ | Fleet, Models and Sites. parts.stet has the screen and the form that they share. |
| helpers/ | What the page's tests share, for opening a tab, taking steps in it and reading it. |
| golden/ | A plan that an earlier version saved. |

### Where a new test goes

A test goes with its subject, and never with its ticket. Put it in the .tests file beside the code that it
checks, so that the budget's field is in views/picker.tests, the lowest-carbon button in pick.tests, and
your own count in views/own_count.tests. A small view that has no such file is tested with the view that
draws it. These places take what crosses several files:

- layout.tests checks the layout at each width, and views/unsaved.tests checks what happens to any form's
  typing. app.tests checks the whole page, when it's empty, at its limits and under rough handling.
- A helper that two files need goes in helpers/, and a sample plan goes in rules/samples.tests. Spec
  functions, the figures that claims write out again and the tests' slow models are meant to repeat the
  code, so never merge them with it.
- The scripts in site/test print the built page to PDF, and trace each letter to its place in the page.
  All the screen's text, but for its controls, has to be there, uncut and with nothing drawn over it. They
  print the example, orders of 45 and 100 lines, and each screen and a sheet of 6 drawn plans.
- slow/paper.mjs prints every length of order from 0 to 110, one of 1,000, and 100 drawn plans. It takes
  about ten minutes, so run it by hand after a change to the layout, and look at some pages' charts and spacing.

### Stet's parts

The page uses Stet's look, data table, tabs, dialogs, menus, toasts, tooltips, icons, file button and
undo. Stet has no chart here, so that's drawn by hand. Between the data table's cards and a wide window,
order.css lays each line out in two rows. These parts were left:

- The data table's **grid** was left because a record's figures limit each other, and have to change together.
- **combobox** was left because a plain select suits the short lists of models and sites.
- The menus' **Select** would let a model's name wrap. But the browser's own select keeps a phone's picker
  and changes by an arrow key, so order.css lays the name over that.
- **sortable** and **panes** were left because the lines' order means nothing, and a sheet shows a line's details.
- **shortcuts** was left because there are few commands, and each has a button in view.
