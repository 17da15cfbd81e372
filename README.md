# Server Replacement Carbon Bill

A web page that sets the carbon of building new servers against the electricity that they save, and
shows when each replacement breaks even, if it ever does. It has no server, and keeps your plan in
the browser. It's written in Stet, whose pages are experimental, and has been tried only in Chromium.

    stet run --watch    # serves it, with Node 22.15 or later
    stet test           # some of the tests need Chromium
    stet test --scripts # also prints to PDF, and reads that back
    stet prove
    stet release        # writes the site to site/dist

## Using it

It opens on a made-up example. Enter your own figures under **Sites**, **Fleet** and **Models**.
Then, on the **Statement**, press *Replace* on a group, choose its model and set the headroom. The
bill, the chart, and the totals for each site and year follow at once. Each line shows its model's whole
name, at any width from 320 px.

Press a line's name to set its switch date or count, check its arithmetic, and see how it would do with
another model or at another site. The sheet marks the recommended model, and gives the figures that rank
them. *Pick the lowest-carbon order* gives each group its recommended model, and keeps those for which
none pays back. *Save and more* saves the plan, exports CSV, prints or starts empty.
Undo goes back 100 steps, until you reload or another tab changes the plan.

To order by the rack, or with spares, type *Your count* on a line's sheet, and press its *Set* or Enter.
Blank goes back to the page's count. Yours may not fall short of the work and the headroom, so one below
the page's is refused when it's typed. One that the page's later overtakes is remembered, but the line buys
the page's, and says so, until yours is enough again. To buy fewer, lower the headroom or the group's peak work.

The order and the sheet mark the count as yours and give the page's beside it, on screen and in print.
It's saved with the plan, and lasts through changes to the switch date, the headroom, the group, its site
and the model's figures. It's cleared when the line gets another model or comes off the order. The
lowest-carbon button clears them all, unless it can't pick and so changes nothing, and one Undo brings them back.

Give the models prices, and the order, the sheet, the advice and the CSV show costs. Set a budget above
the order, and the bill says what's left or how far it's over, and the button picks within it. The
budget is saved by *Set*, Enter or that button, and nothing is picked while a refused one is in its field.
A budget that's typed and not set outlasts a visit to other screens, and a reload from any of them asks first.
Going over never blocks an edit or changes the order. If the plan changes during a search, the pick is
dropped, and the page says so.

The order shows every line's switch date, on screen and in print. One that's before today, by your own
calendar, is marked "in the past". It's still allowed, and savings are counted from it. A group that's
taken off the order remembers its date, shows it, and uses it for its advice and its next line.

Point at a chart, or tab to it and use the arrow keys, to read any day's balance. The statement names
any group, model or site that's still unchanged from the example, whatever a model's price.

Each change is saved at once, where it outlasts a browser's crash. You're asked before Escape, Close or
a reload drops what you've typed, and before you leave changes that couldn't be saved. A saved plan that
can't be read is offered as a download, until your next change takes its place.

## Its rules

What's proved is the arithmetic and the changes to a plan, in site/src/rules. The page around them is
**only tested**, and that gap applies to every rule below:

- **All that you see,** on screen and in print, including the marks, warnings, rounding and charts.
  "How the paper was checked" says more.
- **That each form and button does the right thing,** such as clearing your count when you choose another
  model, keeping it when you set a date, and refusing one that's too few.
- **Keeping your work:** saving, plan files, Undo, and asking before work is lost.
- **The CSV,** except that a line's count, cost and break-even date are proved to be right in its row.
  That date is never left blank.
- **That an answer comes at all.** Working out the lines and their dates is proved never to crash. The
  other proofs say that an answer is right if there is one.

**Replacement counts are whole machines that cover the work and the headroom.** It's proved that each
group on the order has exactly one line, and that the line buys enough, whoever set the count. The page's
count is proved to be the fewest that are enough.

**A line's carbon, date and costs all come from the one count that it buys.** It's proved that this is
your count if that's at least the page's, and otherwise the page's.

**Your count never carries over to another model, or into the advice.** It's proved that a change of model
clears it, and that choosing the same model doesn't. It's also proved that models are ranked and offered
at the page's counts, and that the lowest-carbon order has none of yours.

**A kept group that lacks the headroom says so.** It's proved that a group counts as short just when its
machines don't cover its peak plus the headroom, so exactly enough isn't short. The headroom that it has
is proved to be rounded down to a whole percent. Being short changes no advice or bill.

**Building the machines that you own never counts as a saving.** It's proved that the carbon which they
took to build changes no line's bill on any day, and that a line which saves no power repays nothing.

**A line that doesn't break even within the new machines' life says so.** It's proved that a line's date
is the first day of that life by whose end it's repaid, and that it stays repaid. It has no date only if
there's no such day. An exact tie counts as repaid.

**A line is billed for its own machines, site and days.** It's proved that a line uses its group's
site, starts on its switch date and ends on the right day, even from February 29. Its watts, each
year's intensity and its bill on every day are proved to be just what "How it counts" says.

**A carbon total is the sum of its lines.** That's proved, in all and for each year. A total's break-even
date is proved to be the day that it gets out of debt for good, and it has none just when it ends in debt.
Which lines go into a site's total is only tested. So are the bill's numbers of machines retired and
bought, and of lines that don't break even.

**A recommended model pays back within its own life, and ranks first among those that do.** It's proved
that they're ranked as "How it counts" says, and that a tie goes to the first in the plan's list of models.
It's also proved that a longer life never lets a model beat one that pays back, draws less and takes no
more to build for each year of its life. That the list stays in the order that you added them is only tested.

**The lowest-carbon order has no line that adds carbon.** With no budget, it's proved that each group
gets its recommended model, and is kept just when none pays back. That isn't always the lowest net on the
bill: a model that lasts longer can net more (see "Its limits"), and other switch dates aren't tried.

**An order that's picked within a budget never costs more than it.** That's proved, as is that none of
its lines is unpriced or adds carbon. It's also proved that an unpriced model stops the pick, and that the
recommended order is picked whenever it fits.

**When the recommended order doesn't fit, the best allowed order that fits is picked.** "How it counts"
says which are allowed. It's proved that the pick is one of them, and that no other that fits has a lower
net, or the same net for less money. The search may give up instead, and which plans it settles is only
tested. So are that a second press changes nothing, and that a pick is dropped if the plan changes meanwhile.

**Trying another budget loses no switch date.** It's proved that a group keeps its date when it's taken
off the order, by hand or by the lowest-carbon button, and that the button uses that date. That the advice
and *Replace* use it is only tested, as are the date that a new line gets and which dates are past.

**Costs are exact, and an unpriced line is never taken as free.** A line's cost, its cost per tonne, the
total cost and what's left or over are proved to be what "How it counts" says. It's proved that a bill with
an unpriced line never counts as within budget, and that a price changes neither a line's count nor its carbon.

**A model can't be saved under another model's name.** Capitals and spaces at either end are ignored, and
a run of spaces counts as one. It's proved that saving is refused just when another model has the same name,
and then changes nothing. Which names count as the same is only tested. So is that a saved plan or a plan
file with such a pair still opens as it is, and asks for another name when either is next saved. Groups and
sites may share names.

**An edit changes only what it names.** That's proved, with these exceptions: deleting a group deletes its
line or its remembered date, your count goes with its line or model, and a date is remembered while its
group is off the order. It's also proved that a plan never refers to something that's been deleted, and that
saving or deleting a valid group, model or site is refused only to prevent that, or for a model's name.

The limits on each figure, such as shares that add up to 100%, are **checked at run time**, when a form
is sent or a plan is read.

The tests compare with answers worked by hand and with slow models. They only imitate a browser's crash.

## How the paper was checked

These two rules are only tested.

**The paper has every line, kept group, site, year and warning that the statement shows, and each can be
read.** A line, a kept group, a site's card and a year's row each stay on one page, also on a line's sheet.
The scripts in site/test have Chromium print the built page to PDF, upright with its usual margins, on Letter
and A4. They trace each letter in the PDF to its place in the page. All the screen's text, but for its
controls, has to be there, uncut and with nothing drawn over it, and no row or card may span two pages.

- `stet test --scripts` prints the example, orders of 45 and 100 lines, and each screen and a line's sheet
  of 6 drawn plans, which vary the lists' lengths and the names.
- slow/paper.mjs prints every length of order from 0 to 110, one of 1,000, and 100 drawn plans. It takes
  about ten minutes, so run it by hand after a change to the layout.
- Some of the pages were also looked at, for their charts and spacing. Other browsers, papers and margins
  weren't tried, and nor was a real printer.

**Every date and count on paper is the one that its figures were worked from.** The statement and a line's
sheet print no fields, so what's typed and not set isn't on paper. Printing neither sets it nor drops it.
That's tested with the print styles on a screen.

## Its limits

- **A search can be too large.** It runs beside the page, and gives up after 10 million steps, which took
  3 to 4 seconds where it was measured. It then says so, and changes nothing. With three models, that
  settles any 11 groups. A varied fleet like the tests' `large_fleet` takes a third of a second for 100
  groups, and is settled at any budget up to 250 groups, or up to 1,000 at a budget of 60,000,000. Groups
  that all save about the same for their money are the hardest, and 40 large ones can be too many. The
  recommended order needs no search, so it's picked at any size if it fits.
- **A larger budget can show a smaller saving,** when a recommended model has a shorter life. The
  recommended order is taken whenever it fits, but the bill counts each model for its own life, so a
  cheaper one that lasts longer can net more.
- **Some rounding remains.** The sources' figures are whole grams, a year between two mixes can be out
  by half a hundredth of a g/kWh, and the old and new machines' totals by half a watt each. That can
  still move a date, or decide a line that's as close as that.
- **The sources' intensities are unchecked.** They were written from memory. A claim and a test keep
  them from changing unnoticed, but nobody has compared them with the IPCC's report.
- **Two tabs can race.** If they change the plan within a few milliseconds of each other, one change
  can be lost.
- **A count that isn't set can go without asking,** when its line gets another model or comes off the order.
- **A tab that failed to save may stay that way.** If another tab changes the plan while the storage is
  full, the first saves nothing more, even once there's room. It goes on saying so, and asks before a reload.
- **The headroom slider lags with hundreds of lines.** Where it was measured, 20 quick presses of an arrow
  key took nearly 8 seconds to catch up on 300 lines, and one press took 2 seconds on 1,000.

## How it counts

- Headroom goes on top of the peak work: 25% means capacity for 1.25 times the peak, and not a quarter
  of the capacity left free. One figure covers the whole order.
- The page's count is the fewest machines that cover that. Your own is a whole number from 1 to 1,000,000,
  and the line buys it whenever it's at least the page's. All those machines are built, paid for and on,
  and every figure of the line follows, at its own site and at the others. The ranking, the sheet's list
  of models, a kept group's advice and the lowest-carbon button use the page's counts.
- The old machines last as long as the new ones would, on the same work. No second replacement is modeled.
- A machine's power rises in a straight line from idle to full load. All the machines are on, and share
  the average work. Their total is multiplied by the site's PUE, and rounded to a watt.
- A mix is weighed by the IPCC AR5 life-cycle medians, which have no figure for oil. Intensity is
  counted in hundredths of a g/kWh, so a mix is exact. A site moves in equal yearly steps between its
  two mixes, and each year between them is rounded to the nearest hundredth, halves up.
- The intensity that payback needs is rounded up to a hundredth.
- Manufacturing is charged on the switch date, and a line is counted to the eve of the anniversary
  that ends its life. A new line switches on the first of next month.
- A life that starts on February 29 ends on February 27, or February 28 in a leap year. Of the two
  readings that's the shorter, so no line pays back on a day that it might not have.
- A site, or the whole order, breaks even on the day that it gets out of debt for good, since a later
  purchase can put it back in.
- Models are compared for the group's switch date, over one period: the shortest life among those that
  break even within their own. Only those take part. A model's *figure* is its electricity against the
  old machines over that period, plus its manufacturing times the period's years over its life's. The
  lowest exact figure is recommended, and a tie goes to the model that was added first.
- The figure only ranks models. Bills, dates and "would save" charge all the manufacturing, and run for
  the model's own life. If no model pays back, a kept group names the one that adds the least.
- A price is a whole number from 1 to 10,000,000, and a budget is one from 0 to a trillion. Blank means
  none. A plan with no prices or budget shows no costs, and its CSV's last two columns are blank.
- A line costs its count times the price. If it saves carbon, its cost per tonne is that over its exact
  whole-life saving, rounded to a whole number, halves up. A line that only ties has none.
- Exactly the budget isn't over. With an unpriced line the bill costs "at least" the other lines' total,
  and is said to be over only if that total is.
- With a budget, every model needs a price. If the recommended order fits, that's the order. Otherwise
  each group is kept, or replaced whole by a model that pays back, and a model is passed over for a group
  if one that's ranked above it there would cost no more. Of those orders that fit, the one with the
  lowest exact net is picked, and then the cheapest. A further tie always goes the same way.
- Sums are exact, in micrograms, and are rounded to a tenth of a tonne only to be shown.
- Work, watts, kilograms, years of life and shares are entered as whole numbers.
- Failures, growth, resale and disposal are left out.

## The code

In site/src, rules/ has the arithmetic, with no state or views, and rules/proofs/ has the lemmas for
the totals and the pick. store.stet has the saved plan and Undo, views/ has the statement, and editors/ has the
other three screens. site/test has the scripts that print.

It uses Stet's look, data table, tabs, dialogs, menus, toasts, tooltips, icons, file button and undo.
Stet has no chart here, so that's drawn by hand. Between the data table's cards and a wide window,
order.css lays each line out in two rows. These parts were left:

- The data table's **grid**, since a record's figures limit each other and have to change together.
- **combobox**, since a plain select suits the short lists of models and sites.
- The menus' **Select**, for a line's model. Its name would wrap, but the browser's own select keeps a
  phone's picker and changes by an arrow key, so order.css lays the name over that.
- **sortable** and **panes**, since the lines' order means nothing, and a sheet shows a line's details.
- **shortcuts**, since there are few commands, and each has a button in view.
