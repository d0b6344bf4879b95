// All that's kept between visits.
import json { Json }
import ./marking { Marking }
import ./mistake { Mistake }
import ./progress { Progress }

pub const stops_remembered = 40

// The mistakes at one stop, and the saved levels when it was played.
pub data Entry { played_at: Progress, mistakes: List<Mistake> }
pub Entry is Json

pub data Logbook { progress: Progress = Progress {}, entries: List<Entry> = [] }
pub Logbook is Json

pub fn Logbook.record(edit self, marking: Marking) {
  claim @progress == (old @progress).after(marking)

  // The stop joins the end of the history, and only the oldest make way for it.
  spec all = old @entries + [Entry { played_at: old @progress, mistakes: marking.mistakes() }]
  claim @entries == all[max(all.size - stops_remembered, 0)..]

  @entries.push(Entry { played_at: @progress, mistakes: marking.mistakes() })
  if @entries.size > stops_remembered { @entries.remove_range(0, @entries.size - stops_remembered) }
  @progress = @progress.after(marking)
}
