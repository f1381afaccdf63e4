// How trust has gone over the last few minutes, laid out for a chart.
import ../forest/forest { Forest }
import ../rules/opinion { full_trust }
import ../rules/species { Species }
import ../rules/ticks { ticks_per_second }

pub const chart_width = 300.0
pub const chart_height = 70.0

// The chart begins by showing a minute, and squeezes in more until it shows six.
const fewest_seconds = 60
const most_seconds = 360

// One is taken each second. `trust` has each species' share of full trust, from 0 to 1.
pub data Sample { trust: List<F64>, has_eagle: Bool, catches: Int = 0 }

pub fn Sample.of(forest: Forest) -> Sample {
  trust = Species.all.map(species => F64(forest.trust_in(species)) / F64(full_trust))
  has_eagle = forest.chronicle.last_visit is some(tick) and forest.now - tick < ticks_per_second
  catches = forest.birds.count(
    bird => bird.fate is some(fate) and forest.now - fate.tick < ticks_per_second
  )
  Sample { trust, has_eagle, catches }
}

// `start` is the second of the oldest sample.
pub type History { samples: List<Sample>, start: Int = 0 }

pub fn History.new(first: Sample) -> History { History { samples: [first] } }

pub fn History.add(edit self, sample: Sample) {
  @samples.push(sample)
  if @samples.size > most_seconds + 1 {
    _ = @samples.remove(0)
    @start += 1
  }
}

fn History.seconds_shown(self) -> Int { max(@samples.size - 1, fewest_seconds) }

pub fn History.second_width(self) -> F64 { chart_width / F64(@seconds_shown()) }

// The forest's time at the chart's left and right edges.
pub fn History.start_time(self) -> Text { clock_time(@start) }

pub fn History.end_time(self) -> Text { clock_time(@start + @seconds_shown()) }

fn clock_time(seconds: Int) -> Text { "{seconds / 60}:{(seconds % 60).zero_pad(2)}" }

// The points of a species' line, as an SVG polyline takes them.
pub fn History.line_of(self, species: Species) -> Text {
  List
    .filled_by(@samples.size, second => {
      x = F64(second) * @second_width()
      y = (1.0 - @samples[second].trust[Int(species)]) * chart_height
      "{x.to_fixed(1)},{y.to_fixed(1)}"
    })
    .join(" ")
}

// The left edge of each second in which the eagle was there.
pub fn History.eagle_marks(self) -> List<F64> {
  var marks = List<F64>()
  for second, sample in @samples {
    if sample.has_eagle { marks.push(F64(second - 1) * @second_width()) }
  }

  marks
}

// A dot for each catch, in the middle of its second. Those of one second are stacked.
pub fn History.catch_marks(self) -> List<(F64, F64)> {
  var marks = List<(F64, F64)>()
  for second, sample in @samples {
    for k in 0..sample.catches {
      marks.push(((F64(second) - 0.5) * @second_width(), chart_height - 5.0 - F64(k) * 5.0))
    }
  }

  marks
}
