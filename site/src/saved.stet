// What the browser keeps for the player.
import storage
import ./rules/logbook { Logbook }
import ./rules/marking { Marking }

live logbook = storage.slot("back-row.logbook", Logbook {})

pub live progress = @logbook.value.progress
pub live entries = @logbook.value.entries

pub fn record(marking: Marking) { @logbook.change(it => it.record(marking)) }
