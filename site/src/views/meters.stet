// The two ladders, side by side.
import ../rules/marking { Marking }
import ../rules/mistake { Skill }
import ../rules/progress { Progress, move_for, steps_per_level, top_level }
import ../saved

// With `before`, each meter also says how it has moved since then. With `marking` as well, it says
// how that stop alone moved it, or why it didn't, since another tab may move the levels too.
pub view Meters(before: Progress? = none, marking: Marking? = none) {
  <div class="meters">
    for skill in Skill.all key skill.name {
      <div class="meter tone-{skill.name}">
        <p>
          <strong>{skill.label}</strong>" "
          <span class="level">{level_in_words(saved.progress, skill)}</span>
        </p>
        <Ladder skill={skill}/>
        if before is some(earlier) {
          later = if marking is some(latest) { earlier.after(latest) } else { saved.progress }
          <p class="move">
            {move_in_words(earlier, later, skill) else reason_for_staying(skill, marking)}
          </p>
        }
      </div>
    }
  </div>
}

pub view Ladder(skill: Skill) {
  <div class="ladder" aria-hidden="true">
    for step in 0..top_level(skill) * steps_per_level {
      <span class.reached={step <= saved.progress.step(skill)}></span>
    }
  </div>
}

pub fn level_in_words(progress: Progress, skill: Skill) -> Text {
  match skill {
    :sums => "level {progress.sums_level()}"
    :memory => progress.memory_level().with_noun("open debt", "open debts")
  }
}

fn move_in_words(before: Progress, after: Progress, skill: Skill) -> Text? {
  levels = after.level(skill) - before.level(skill)
  steps = after.step(skill) - before.step(skill)
  if steps == 0 { return none }
  distance = if levels == 0 {
    "a step"
  } else if levels.abs() == 1 {
    "a level"
  } else {
    "{levels.abs()} levels"
  }

  if steps > 0 { "▲ Up {distance}" } else { "▼ Down {distance}" }
}

fn reason_for_staying(skill: Skill, latest: Marking?) -> Text {
  marking = latest else return "Where you started"
  match move_for(skill, marking) {
    :up => "Already at the top"
    :down => "Already at the start"
    :stay if skill == :memory => "Held: you asked again"
    :stay if marking.counts_against(:sums) => "Held: rows were mixed up"
    :stay => "Held: no sum to go by"
  }
}
