// The arithmetic behind one line, in steps that someone could check by hand.
import ../rules/line { Line }
import ../rules/wording { kilowatts, percent, tonnes }

const most_icons = 60

pub view Workings(line: Line) {
  <div class="workings">
    <Sizing line={line}/>
    <Power line={line}/>
  </div>
}

view Sizing(line: Line) {
  (group, model) = (line.group, line.model)
  capacity = line.count * model.machine.capacity

  <section>
    <h3>"Why {line.count.with_noun("machine", "machines")}"</h3>
    <dl class="sums">
      <dt>"Peak work"</dt><dd>{group.peak_work.with_commas()}</dd>
      <dt>"With {line.headroom}% headroom"</dt><dd>{line.capacity_needed().with_commas()}</dd>
      <dt>"Each new machine does"</dt><dd>{model.machine.capacity.with_commas()}</dd>
      if line.own_count == line.count {
        <dt>"The page's count"</dt><dd>{line.needed.with_commas()}</dd>
        <dt>"Your count"</dt><dd>{line.count.with_commas()}</dd>
      }
      <dt>"All of them do"</dt><dd>{capacity.with_commas()}</dd>
      <dt>"Building them, at {model.manufacturing_kg.with_commas()} kg each"</dt>
      <dd>{tonnes(line.manufacturing())}</dd>
    </dl>
  </section>
}

view Power(line: Line) {
  work = line.group.average_work
  per_icon = max(line.group.count, line.count).ceil_div(most_icons)

  <section>
    <h3>"The same work, before and after"</h3>
    <Rack
      count={line.group.count}
      per_icon={per_icon}
      load={percent(work, line.group.count * line.group.machine.capacity)}
      watts={line.old_watts}
    />
    <Rack
      count={line.count}
      per_icon={per_icon}
      load={percent(work, line.count * line.model.machine.capacity)}
      watts={line.new_watts}
      is_new={true}
    />
    <small class="muted">
      "Power is for the average work, and includes the site's PUE of {line.site.pue}."
    </small>
  </section>
}

view Rack(count: Int, per_icon: Int, load: Str, watts: Int, is_new: Bool = false) {
  <div class="rack" class.new={is_new}>
    <div aria-hidden="true">
      for _i in 0..count.ceil_div(per_icon) { <span></span> }
    </div>
    <p>
      "{count.with_commas()} {if is_new { "new" } else { "old" }} at {load} load: "
      <strong>{kilowatts(watts)}</strong>
    </p>
  </div>
}
