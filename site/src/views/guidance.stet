// What someone needs to know before they rely on the statement.
import ../rules/example { example_plan, left_from_example }
import ../rules/sites { Source }
import ../screen { Screen }
import ../store

// Says what the plan still lacks, or what in it is only the example.
pub view NextStep(on.go: Screen) {
  plan = store.current
  made_up = left_from_example(plan)

  if plan.sites.is_empty() {
    <Hint button="Go to Sites" on.click={on.go(:sites)}>
      "Step 1 of 3: say where your servers run."
    </Hint>
  } else if plan.groups.is_empty() {
    <Hint button="Go to Fleet" on.click={on.go(:fleet)}>
      "Step 2 of 3: list the servers you own."
    </Hint>
  } else if plan.models.is_empty() {
    <Hint button="Go to Models" on.click={on.go(:models)}>
      "Step 3 of 3: list what you could buy."
    </Hint>
  } else if plan.groups == example_plan().groups {
    <Hint button="Enter your own" on.click={on.go(:fleet)}>
      "This fleet is an example, with made-up figures."
    </Hint>
  } else if not made_up.is_empty() {
    <p class="hint">"Still from the example, with made-up figures: {made_up.join(", ")}."</p>
  }
}

view Hint(button: Str, children: view(), on.click) {
  <p class="hint">children() " " <button class="link" on.click={on.click()}>{button}</button></p>
}

pub view Method() {
  intensities = Source.all.map(source => "{source.name} {source.grams}").join(", ")

  <section class="method">
    <h2>"How it's counted"</h2>
    <dl>
      <Rule title="The comparison">
        "Each line is set against keeping the old machines on the same work, for as long as the "
        "new ones last. Failures, growth, resale and disposal are left out."
      </Rule>
      <Rule title="Machines">
        "Headroom goes on top of the peak, so 25% means capacity for 1.25 times the peak. "
        "All of a purchase's manufacturing is charged on its switch date."
      </Rule>
      <Rule title="Power">
        "A machine's draw rises in a straight line from idle to full load. Spare machines stay "
        "on, and the site's cooling is added by its PUE."
      </Rule>
      <Rule title="Carbon">
        "A mix is weighed by the IPCC's life-cycle medians, in g/kWh: {intensities}. "
        "A site's intensity in each year is counted to a hundredth. "
        "Rounding can make a total differ from its parts in the last digit."
      </Rule>
      <Rule title="Your own count" is_long={true}>
        "The page's count is the fewest machines that cover the peak and the headroom. Set your "
        "own on a line's sheet, and all of them are built, paid for and switched on, sharing the "
        "same average work. It can't be less than the page's, and while a later change makes it "
        "so, the line buys the page's and says that. Yours is cleared by another model, by taking "
        "the line off the order, and by the lowest-carbon button. The ranking, the list of models "
        "and a kept group's advice use the page's counts."
      </Rule>
      <Rule title="The recommended model" is_long={true}>
        "Models that break even within their own life are compared over the shortest of those "
        "lives. A model's figure is its electricity against the old machines over that period, "
        "plus the period's share of its manufacturing. The lowest wins, and a tie goes to the "
        "model that was added first. The figure only ranks: bills, dates and savings charge all "
        "the manufacturing, and run for the model's own life."
      </Rule>
      <Rule title="Picking within a budget" is_long={true}>
        "A line costs its count times the price, and every model needs one. If the recommended "
        "models all fit, they're the order. Otherwise each group is kept, or replaced whole by a "
        "model that breaks even, passing over any model if one ranked above it would cost no more. "
        "Of those orders that fit, the one with the lowest exact net is picked, and then the "
        "cheapest. Prices never change the ranking, so a larger budget can show a smaller saving "
        "when a recommended model has a shorter life."
      </Rule>
    </dl>
  </section>
}

view Rule(title: Str, is_long: Bool = false, children: view()) {
  <div class.long={is_long}><dt>{title}</dt><dd>children()</dd></div>
}
