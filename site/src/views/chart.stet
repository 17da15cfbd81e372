// The running balance of some lines. The drawing stretches to fit, so its labels are HTML.
import ../rules/days { Day, first_day_of }
import ../rules/line { Line }
import ../rules/plot { Plot, svg_points }
import ../rules/totals
import ../rules/wording { signed_tonnes }
import ./verdict { Balance, date_text }

pub view Chart(lines: [Line]) {
  live found = Plot.of(lines)

  if @found is some(layout) {
    <figure class="chart">
      <Levels layout={layout}/>
      <Drawing layout={layout} lines={lines}/>
      <figcaption>
        <span class="owed">"More carbon than keeping the old machines"</span>
        <span class="saved">"Less"</span>
      </figcaption>
    </figure>
  } else {
    <p class="empty">"Put a group on the order to see when it pays back."</p>
  }
}

// The same shape, small and without labels.
pub view Sketch(lines: [Line]) {
  if Plot.of(lines) is some(layout) {
    <div class="sketch" aria-hidden="true"><Shapes layout={layout}/></div>
  }
}

view Levels(layout: Plot) {
  <div class="levels" aria-hidden="true">
    for i, level in layout.levels() key i { <span>{signed_tonnes(level).replace(".0", "")}</span> }
  </div>
}

view Drawing(layout: Plot, lines: [Line]) {
  var chosen_x: F64? = none
  live outcome = totals.payback_of_all(lines)
  live pinned_day = if @chosen_x is none and @outcome is :on(day) {
    day
  } else {
    layout.day_at(@chosen_x else 0.0)
  }

  live balance = totals.bill_by(lines, @pinned_day).balance()

  <div
    class="drawing"
    on.pointermove={@chosen_x = 100.0 * event.x / event.width}
    on.pointerleave={@chosen_x = none}
  >
    // This does for the keys what moving the pointer does.
    <input
      type="range"
      class="sr-only"
      aria-label="Day on the chart"
      aria-valuetext="{date_text(@pinned_day)}: {signed_tonnes(@balance)}"
      min={layout.day_at(0.0)}
      max={layout.day_at(100.0)}
      value={@pinned_day}
      on.focus={@chosen_x = layout.x(@pinned_day)}
      on.input={@chosen_x = layout.x(value)}
      on.blur={@chosen_x = none}
    />
    <Shapes layout={layout}/>
    for year in layout.labeled_years() {
      <span class="year" style.left="{layout.x(first_day_of(year) - 1)}%">"{year}"</span>
    }
    if @chosen_x is not none {
      <Pin layout={layout} lines={lines} day={@pinned_day}>
        "{date_text(@pinned_day)}: " <Balance amount={@balance}/>
      </Pin>
    } else if @outcome is :on(day) {
      <Pin layout={layout} lines={lines} day={day}>"Even on {date_text(day)}"</Pin>
    }
  </div>
}

view Shapes(layout: Plot) {
  <svg
    viewBox="0 0 100 100"
    preserveAspectRatio="none"
    role="img"
    aria-label="The running balance, which the table of years also gives"
  >
    for i, level in layout.levels() key i {
      <line class.zero={level == 0} x1="0" x2="100" y1={layout.y(level)} y2={layout.y(level)}/>
    }
    <polygon class="owed" points={svg_points(layout.area(:owed))}/>
    <polygon class="saved" points={svg_points(layout.area(:saved))}/>
    <polyline points={svg_points(layout.path())}/>
  </svg>
}

view Pin(layout: Plot, lines: [Line], day: Day, children: view()) {
  x = layout.x(day)

  <span class="pole" style.left="{x}%"></span>
  <span
    class="dot"
    style.left="{x}%"
    style.top="{layout.y(totals.bill_by(lines, day).balance())}%"
  ></span>

  // Shifting the flag by the same share of its own width keeps it inside both edges.
  <span class="flag" style.left="{x}%" style.translate="{-x}% 0">children()</span>
}
