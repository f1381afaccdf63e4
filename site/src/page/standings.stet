// How far the forest trusts each species, and what has become of the birds and the insects.
import extra/data_table { column }
import ../rules/species { Species }
import ./bar { Bar }
import ./game
import ./history { chart_height, chart_width }
import ./viewpoint

table character_of(species: Species) -> Str {
  :drongo  => "lies often"
  :shrike  => "lies at times"
  :tit     => "never lies"
  :babbler => "repeats rumors"
  :warbler => "seldom looks up"
}

pub view Standings() {
  live columns = [
    column("species", "Voice", sortable: false),
    column("trust", "Trust", sortable: false),
    column("sightings", "True", sortable: false, numeric: true),
    column("lies", "Lies", sortable: false, numeric: true),
    column("rumors", "Rumors", sortable: false, numeric: true),
  ]
  live table = data_table.table(game.report.standings, row => row.species.name, @columns)

  <data_table.Table table={@table} label="Trust in each species" cards={false} class="standings">
    view cell(standing, field) {
      match field {
        "species" => <Name species={standing.species}/>
        "trust" => <Bar parts={[(standing.species, standing.trust)]}/>
        else => "{@table.cell_text(standing, field)}"
      }
    }
  </data_table.Table>
}

view Name(species: Species) {
  <button
    class="plain name of-{species.name}"
    aria-pressed={viewpoint.dyed_for == species}
    data-tip="Show who believes {species.name}s"
    on.click={viewpoint.toggle_dye(species)}
  >
    <b>{species.title}</b>
    <small>{character_of(species)}</small>
  </button>
}

pub view TrustChart() {
  <svg
    class="chart"
    viewBox="-30 -5 {chart_width + 30.0} {chart_height + 18.0}"
    role="img"
    aria-label="Trust in each species over the last few minutes, with the eagle's visits shaded and its catches marked"
  >
    <polygon points="0,0 {chart_width},0 {chart_width},{chart_height} 0,{chart_height}"/>
    for k, x in game.history.eagle_marks() key k {
      <rect x={x} width={game.history.second_width()} height={chart_height}/>
    }
    for species in Species.all.reversed() {
      <polyline class="of-{species.name}" points={game.history.line_of(species)}/>
    }
    for k, (x, y) in game.history.catch_marks() key k {
      <circle cx={x} cy={y} r="2"/>
    }
    <ChartScales/>
  </svg>
}

view ChartScales() {
  <g class="trust-scale" text-anchor="end">
    for percent in [100, 50, 0] {
      <text x="-4" y={chart_height * F64(100 - percent) / 100.0 + 3.0}>"{percent}%"</text>
    }
  </g>
  <g class="time-scale">
    <text x="0" y={chart_height + 12.0}>{game.history.start_time()}</text>
    <text x={chart_width} y={chart_height + 12.0} text-anchor="end">
      "{game.history.end_time()} min"
    </text>
  </g>
  <text class="key" x={chart_width / 2.0} y={chart_height + 12.0} text-anchor="middle">
    "● a bird taken"
  </text>
}

pub view Census() {
  live birds = game.report.birds

  <dl class="census">
    <div><dt>"alive"</dt><dd>{@birds.alive.with_commas()}</dd></div>
    <div class="taken"><dt>"too slow"</dt><dd>{@birds.taken.too_slow.with_commas()}</dd></div>
    <div class="taken">
      <dt>"ignored an alarm"</dt><dd>{@birds.taken.ignored_alarm.with_commas()}</dd>
    </div>
    <div class="taken"><dt>"unwarned"</dt><dd>{@birds.taken.unwarned.with_commas()}</dd></div>
    <div><dt>"newcomers"</dt><dd>{@birds.newcomers.with_commas()}</dd></div>
  </dl>
}

pub view InsectTally() {
  live insects = game.report.insects

  <dl class="tally">
    <div><dt>"dropped"</dt><dd>{@insects.dropped.with_commas()}</dd></div>
    <div><dt>"stolen"</dt><dd>{@insects.stolen.with_commas()}</dd></div>
    <div><dt>"landed"</dt><dd>{@insects.on_ground.with_commas()}</dd></div>
    <div><dt>"falling"</dt><dd>{@insects.falling.with_commas()}</dd></div>
  </dl>
}
