// The latest stops, with a line for each skill, so that the two can be seen growing apart.
import ../rules/mistake { Skill }
import ../rules/progress { steps_per_level, top_level }
import ../saved
import ./tally { Tally }

const left = 24
const width = 280
const bottom = 118
const height = 108

pub view History() {
  <section class="sheet">
    <header>
      <h2>"Your last {saved.entries.size.with_noun("stop", "stops")}"</h2>
      <p class="muted">"A ring marks a stop with a mistake of that kind."</p>
    </header>
    <div class="charts">
      for skill in Skill.all key skill.name { <Chart skill={skill}/> }
      <div>
        <h3>"Mistakes"</h3>
        <Tally mistakes={saved.entries.flat_map(entry => entry.mistakes)}/>
      </div>
    </div>
  </section>
}

fn y_of(skill: Skill, step: Int) -> Int {
  bottom - step * height / (top_level(skill) * steps_per_level - 1)
}

// The line has a point for each stop, and ends where the player stands now.
view Chart(skill: Skill) {
  live standings = saved.entries.map(entry => entry.played_at) + [saved.progress]
  live points = List.filled_by(
    @standings.size,
    index => (
      left + index * width / max(@standings.size - 1, 1),
      y_of(skill, @standings[index].step(skill)),
    ),
  )
  live title = if skill == :sums { "Sums level" } else { "Open debts" }

  <div class="chart tone-{skill.name}">
    <h3>{@title}</h3>
    <svg
      viewBox="0 0 312 128"
      role="img"
      aria-label="{@title}: from {@standings[0].level(skill)} to {saved.progress.level(skill)}"
    >
      for level in 1..=top_level(skill) {
        y = y_of(skill, (level - 1) * steps_per_level)
        <line x1={left} x2={left + width} y1={y} y2={y}/>
        <text x="4" y={y + 4}>"{level}"</text>
      }
      <polyline points={@points.map(((x, y)) => "{x},{y}").join(" ")}/>
      for index, entry in saved.entries key index {
        if entry.mistakes.any(mistake => mistake.skill == skill) {
          <circle cx={@points[index].0} cy={@points[index].1} r="3.5"/>
        }
      }
    </svg>
  </div>
}
