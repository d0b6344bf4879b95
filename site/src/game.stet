// The trip that's under way, and the clock that plays its calls.
import ./rules/call { Row }
import ./rules/money { Amount }
import ./rules/pace { reading_time }
import ./rules/progress { Progress }
import ./rules/routes { route_at }
import ./rules/shout { Shout }
import ./rules/trip { Trip }
import ./saved
import ./voice { Voice }

// The wait before a call, and the longer one in which the player finds the taxi on the screen.
const gap_between_calls = 400ms
const gap_at_start = 1s

// "Next stop" is held at least this long, so that a second press of Enter doesn't skip the review.
const shortest_review = 600ms

// How far the current shout has got.
type Cue = quiet | calling | interrupted

pub var trip: Trip? = none
pub var has_arrived = false
pub var is_paused = false

// The levels as they stood before the latest stop was marked.
pub var progress_before = Progress {}
var cue = Cue.quiet
var shouts_finished = 0
var has_had_reading_time = false
pub var has_held_review = false
var is_tab_visible = true

pub live is_listening = @trip?.stop.stage == :listening
pub live is_asking = @trip?.stop.stage is some(:giving_change | :paying_driver)
live is_reviewing = @trip?.stop.stage is some(:marked(_))
pub live is_moving = @is_listening and not @is_paused

pub live shout: Shout? = if @is_moving and @cue != :quiet {
  @trip?.stop.earshot.on_show()
} else {
  none
}

pub live heckle = if @cue == :interrupted { @shout?.heckle() } else { none }
pub live can_finish_shout = @shout is not none and @has_had_reading_time
pub live is_showing_who_waits = @trip?.waiting() is not none

pub fn start_trip() {
  claim @trip is some(now)
    and now.stop.script.is_dealt_for(old saved.progress, now.fare)
    and now.route == route_at((old saved.progress).sums_level())
    and now.runs_short == old saved.runs_short

  @trip = Trip(Random.below(1_000_000_000), saved.progress, runs_short: saved.runs_short)
  @has_arrived = false
  @is_paused = false
}

pub fn leave_trip() { @trip = none }

pub fn set_paused(is_paused: Bool) { @is_paused = is_paused and @is_listening }

// A call only counts as heard if it's on the screen, and has been there long enough to read.
pub fn finish_shout() {
  claim if old @shout is none or not old @has_had_reading_time { identical(@trip, old @trip) }

  if not @can_finish_shout { return }
  if edit @trip is some(trip) { trip.stop.finish_shout() }
  @cue = :quiet
  @shouts_finished += 1
}

pub fn send(row: Row, amount: Amount) {
  if edit @trip is some(trip) { trip.stop.send(row, amount) }
}

pub fn take_back(row: Row) {
  if edit @trip is some(trip) { trip.stop.take_back(row) }
}

pub fn repeat_calls() {
  if edit @trip is some(trip) { trip.stop.repeat_calls() }
}

pub fn finish_change() {
  if edit @trip is some(trip) { trip.stop.finish_change() }
}

pub fn return_to_change() {
  if edit @trip is some(trip) { trip.stop.return_to_change() }
}

pub fn tell_driver(total: Amount?) {
  if edit @trip is some(trip) and trip.stop.tell_driver(total) is some(marking) {
    @has_held_review = false
    @progress_before = saved.progress
    saved.record(marking)
  }
}

// The taxi stays until the review has been held, so a debt is never carried on unread.
pub fn drive_on() {
  claim if old @trip is some(was) and was.stop.stage is :marked(_) and not was.is_at_last_stop() {
    if old @has_held_review {
      @trip is some(now)
        and now.stop.script.is_dealt_for(was.levels_to_deal(old saved.progress), was.fare)
        and now.stop.script.old_debt == was.waiting()
    } else {
      identical(@trip, old @trip)
    }
  }

  if not @has_held_review { return }
  progress = saved.progress
  if edit @trip is some(trip) {
    @has_arrived = trip.is_at_last_stop() and trip.stop.stage is :marked(_)
    trip.drive_on(progress)
  }
}

// After a pause, the call that was cut short is shown again from its start.
task play_shout {
  run while @is_moving
  restart on @shouts_finished, saved.pace

  @cue = :quiet
  is_first = @trip?.stop.earshot.heard.size == 0
  await sleep(if is_first { gap_at_start } else { gap_between_calls })
  @cue = :calling
  before_heckle = (saved.pace.call_time else 3s) * 2 / 5
  await sleep(before_heckle)
  @cue = :interrupted
  await sleep((saved.pace.call_time else return) - before_heckle)
  finish_shout()
}

// A call that's cut short leaves the screen, so its time starts afresh when it comes back.
task time_reading {
  restart on @shout

  @has_had_reading_time = false
  if @shout is none { return }
  await sleep(reading_time)
  @has_had_reading_time = true
}

// A review that names a waiting row is held for long enough to read, and if a hidden tab cuts that
// short, it starts afresh. Any other review is held for just a moment, whether or not it's seen.
task hold_review {
  run while @is_reviewing and (@is_tab_visible or not @is_showing_who_waits)

  await sleep(if @is_showing_who_waits { reading_time } else { shortest_review })
  @has_held_review = true
}

task watch_tab {
  loop {
    @is_tab_visible = Window.is_visible()
    await Window.wait_for(["visibilitychange"])
  }
}

task say_shout {
  run while saved.is_spoken
  restart on @shout

  if @shout is some(shout) { Voice.say(shout.words()) } else { Voice.hush() }
}

// A call that plays in a hidden tab hasn't been shown to anyone.
task pause_when_hidden {
  run while @is_moving and not @is_tab_visible

  @is_paused = true
}
