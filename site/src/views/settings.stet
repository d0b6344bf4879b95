// Lets the player start either skill at a level of their own, and choose how a trip is played.
import icons { Icon }
import ../rules/mistake { Skill }
import ../rules/pace { Pace }
import ../rules/progress { top_level }
import ../rules/routes { route_at }
import ../saved
import ./meters { Ladder, level_in_words }

pub view Settings() {
  <div class="settings">
    <LevelPicker skill={:sums}>
      "{route_at(saved.progress.sums_level()).difficulty}. Only bad sums make this easier."
    </LevelPicker>
    <LevelPicker skill={:memory}>
      "How many rows wait for change at once. Only slips of memory make this easier."
    </LevelPicker>
    <PacePicker/>
    <RunShortSwitch/>
  </div>
}

view LevelPicker(skill: Skill, children: view()) {
  live level = saved.progress.level(skill)

  <section class="sheet tone-{skill.name}">
    <header>
      <h2><span class="skill">{skill.label}</span>" {level_in_words(saved.progress, skill)}"</h2>
      <button
        class="icon"
        aria-label="Easier {skill.name}"
        disabled={@level == 1}
        on.click={saved.choose_level(skill, @level - 1)}
      >
        <Icon name={icons.minus}/>
      </button>
      <button
        class="icon"
        aria-label="Harder {skill.name}"
        disabled={@level == top_level(skill)}
        on.click={saved.choose_level(skill, @level + 1)}
      >
        <Icon name={icons.plus}/>
      </button>
    </header>
    <Ladder skill={skill}/>
    <p class="muted">children()</p>
  </section>
}

view PacePicker() {
  <section class="sheet">
    <header>
      <h2>"Pace"</h2>
      <p class="muted">
        if saved.pace.call_time is some(time) {
          "{time.ms() / 1000} seconds a call"
        } else {
          "No time limit"
        }
      </p>
    </header>
    <div class="paces" role="group" aria-label="Pace">
      for pace in Pace.all key pace.name {
        <button aria-pressed={saved.pace == pace} on.click={saved.choose_pace(pace)}>
          {pace.label}
        </button>
      }
    </div>
    <label>
      <input
        type="checkbox"
        role="switch"
        checked={saved.is_spoken}
        on.change={saved.set_spoken(checked)}
      />
      "Say the calls aloud"
    </label>
  </section>
}

view RunShortSwitch() {
  <section class="sheet run-short">
    <label>
      <input
        type="checkbox"
        role="switch"
        aria-describedby="run-short-hint"
        checked={saved.runs_short}
        on.change={saved.set_runs_short(checked)}
      />
      "Run short of change"
    </label>
    <p id="run-short-hint" class="muted">
      "A big debt waits until the next stop, and you have to remember it."
    </p>
  </section>
}
