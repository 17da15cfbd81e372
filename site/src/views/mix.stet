// A site's electricity mix, drawn as one bar.
import ../rules/sites { Mix, Source }

pub view MixBar(mix: Mix) {
  used = Source.all.filter(source => mix.share(source) > 0)

  <span class="mix" role="img" aria-label={used.map(source => describe(mix, source)).join(", ")}>
    for source in used {
      <span
        class="source-{source.name}"
        style.width="{mix.share(source)}%"
        data-tip={describe(mix, source)}
      ></span>
    }
  </span>
}

fn describe(mix: Mix, source: Source) -> Text { "{source.label} {mix.share(source)}%" }

pub view SourceName(source: Source) {
  <span class="key"><span class="source-{source.name}"></span>{source.label}</span>
}

pub view MixLegend() {
  <p class="legend">
    for source in Source.all { <SourceName source={source}/> }
  </p>
}
