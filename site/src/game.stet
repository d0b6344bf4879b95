// The trip that's under way, and the clock that plays its calls.
import ./rules/call { Row }
import ./rules/money { Amount }
import ./rules/pace { reading_time }
import ./rules/progress { Progress }
import ./rules/routes { route_at }
import ./rules/shout { Shout }
import ./rules/trip { Trip }
import ./saved
import ./voice { Voice }

// The wait before a call, and the longer one in which the player finds the taxi on the screen.
const gap_between_calls = 400ms
const gap_at_start = 1s

// How far the current shout has got.
type Cue = quiet | calling | interrupted

pub var trip: Trip? = none
pub var has_arrived = false
pub var is_paused = false

// The levels as they stood before the latest stop was marked.
pub var progress_before = Progress {}
var cue = Cue.quiet
var shouts_finished = 0
var has_had_reading_time = false
var has_shown_who_waits = false
var is_tab_visible = true

pub live is_listening = @trip?.stop.stage == :listening
pub live is_moving = @is_listening and not @is_paused

pub live shout: Shout? = if @is_moving and @cue != :quiet {
  @trip?.stop.earshot.on_show()
} else {
  none
}

pub live heckle = if @cue == :interrupted { @shout?.heckle() } else { none }
pub live can_finish_shout = @shout is not none and @has_had_reading_time
pub live is_showing_who_waits = @trip?.waiting() is not none
pub live can_drive_on = not @is_showing_who_waits or @has_shown_who_waits

pub fn start_trip() {
  claim @trip is some(now)
    and now.stop.script.is_dealt_for(old saved.progress, now.fare)
    and now.route == route_at((old saved.progress).sums_level())
    and now.runs_short == old saved.runs_short

  @trip = Trip(Random.below(1_000_000_000), saved.progress, runs_short: saved.runs_short)
  @has_arrived = false
  @is_paused = false
}

pub fn leave_trip() { @trip = none }

pub fn set_paused(is_paused: Bool) { @is_paused = is_paused and @is_listening }

// A call only counts as heard if it's on the screen, and has been there long enough to read.
pub fn finish_shout() {
  claim if old @shout is none or not old @has_had_reading_time { identical(@trip, old @trip) }

  if not @can_finish_shout { return }
  if edit @trip is some(trip) { trip.stop.finish_shout() }
  @cue = :quiet
  @shouts_finished += 1
}

pub fn send(row: Row, amount: Amount) {
  if edit @trip is some(trip) { trip.stop.send(row, amount) }
}

pub fn take_back(row: Row) {
  if edit @trip is some(trip) { trip.stop.take_back(row) }
}

pub fn repeat_calls() {
  if edit @trip is some(trip) { trip.stop.repeat_calls() }
}

pub fn finish_change() {
  if edit @trip is some(trip) { trip.stop.finish_change() }
}

pub fn return_to_change() {
  if edit @trip is some(trip) { trip.stop.return_to_change() }
}

pub fn tell_driver(total: Amount?) {
  if edit @trip is some(trip) and trip.stop.tell_driver(total) is some(marking) {
    @has_shown_who_waits = false
    @progress_before = saved.progress
    saved.record(marking)
  }
}

// A debt is only carried on once the review has shown it for long enough to read.
pub fn drive_on() {
  claim if old @trip is some(was) and was.stop.stage is :marked(_) and not was.is_at_last_stop() {
    if was.waiting() is none or old @has_shown_who_waits {
      @trip is some(now)
        and now.stop.script.is_dealt_for(was.levels_to_deal(old saved.progress), was.fare)
        and now.stop.script.old_debt == was.waiting()
    } else {
      identical(@trip, old @trip)
    }
  }

  if not @can_drive_on { return }
  progress = saved.progress
  if edit @trip is some(trip) {
    @has_arrived = trip.is_at_last_stop() and trip.stop.stage is :marked(_)
    trip.drive_on(progress)
  }
}

// After a pause, the call that was cut short is shown again from its start.
task play_shout {
  run while @is_moving
  restart on @shouts_finished, saved.pace

  @cue = :quiet
  is_first = @trip?.stop.earshot.heard.size == 0
  await sleep(if is_first { gap_at_start } else { gap_between_calls })
  @cue = :calling
  before_heckle = (saved.pace.call_time else 3s) * 2 / 5
  await sleep(before_heckle)
  @cue = :interrupted
  await sleep((saved.pace.call_time else return) - before_heckle)
  finish_shout()
}

// A call that's cut short leaves the screen, so its time starts afresh when it comes back.
task time_reading {
  restart on @shout

  @has_had_reading_time = false
  if @shout is none { return }
  await sleep(reading_time)
  @has_had_reading_time = true
}

// If a hidden tab cuts this short, it starts afresh.
task time_who_waits {
  run while @is_showing_who_waits and @is_tab_visible

  await sleep(reading_time)
  @has_shown_who_waits = true
}

task watch_tab {
  loop {
    @is_tab_visible = Window.is_visible()
    await Window.wait_for(["visibilitychange"])
  }
}

task say_shout {
  run while saved.is_spoken
  restart on @shout

  if @shout is some(shout) { Voice.say(shout.words()) } else { Voice.hush() }
}

// A call that plays in a hidden tab hasn't been shown to anyone.
task pause_when_hidden {
  run while @is_moving

  while Window.is_visible() { await Window.wait_for(["visibilitychange"]) }
  @is_paused = true
}
