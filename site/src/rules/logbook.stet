// All that's kept between visits.
import json { Json }
import ./marking { Marking }
import ./mistake { Mistake }
import ./progress { Progress }

pub const stops_remembered = 40

// The mistakes at one stop, and the levels that it was played at.
pub data Entry { played_at: Progress, mistakes: List<Mistake> }
pub Entry is Json

pub data Logbook { progress: Progress = Progress {}, entries: List<Entry> = [] }
pub Logbook is Json

pub fn Logbook.record(edit self, marking: Marking) {
  claim @progress == (old @progress).after(marking)

  @entries.push(Entry { played_at: @progress, mistakes: marking.mistakes() })
  if @entries.size > stops_remembered { @entries.remove_range(0, @entries.size - stops_remembered) }
  @progress = @progress.after(marking)
}
