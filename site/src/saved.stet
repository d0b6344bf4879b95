// What the browser keeps for the player.
import json { Json }
import storage
import ./rules/logbook { Logbook }
import ./rules/marking { Marking }
import ./rules/mistake { Skill }
import ./rules/pace { Pace }

data Preferences { pace: Pace = :weekday, is_spoken: Bool = false, runs_short: Bool = false }
Preferences is Json

live logbook = storage.slot("back-row.logbook", Logbook {})
live preferences = storage.slot("back-row.preferences", Preferences {})

pub live progress = @logbook.value.progress
pub live entries = @logbook.value.entries
pub live pace = @preferences.value.pace
pub live is_spoken = @preferences.value.is_spoken
pub live runs_short = @preferences.value.runs_short

pub fn record(marking: Marking) { @logbook.change(it => it.record(marking)) }

pub fn choose_level(skill: Skill, level: Int) {
  @logbook.change(it => it.progress = it.progress.with_level(skill, level))
}

pub fn choose_pace(pace: Pace) { @preferences.change(it => it.pace = pace) }

pub fn set_spoken(is_spoken: Bool) { @preferences.change(it => it.is_spoken = is_spoken) }

pub fn set_runs_short(runs_short: Bool) { @preferences.change(it => it.runs_short = runs_short) }
