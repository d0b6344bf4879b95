// The screen for a trip that's under way.
import icons { Icon }
import ../game
import ../rules/routes { stops_per_trip }
import ../rules/trip { Trip }
import ../saved
import ./meters { Meters }
import ./questions { ChangeQuestion, DriverQuestion }
import ./review { DriveOn, Review }
import ./scene { Scene }

pub view Ride(trip: Trip) {
  <main class="ride">
    <header>
      <h1>"Town to {trip.route.destination()}"</h1>
      <Stops trip={trip}/>
      <button class="ghost small" on.click={game.leave_trip()}>"End trip"</button>
    </header>
    <Scene trip={trip}/>
    <div class="panel">
      match trip.stop.stage {
        :listening => <Listening is_reminder={trip.stop.earshot.reminder is not none}/>
        :giving_change => <ChangeQuestion/>
        :paying_driver => <DriverQuestion/>
        :marked(marking) => {
          <Review trip={trip} marking={marking}/>
          <Meters before={game.progress_before} marking={copy marking}/>
          <DriveOn trip={trip}/>
        }
      }
      if trip.stop.stage is not :marked(_) { <div class="standing"><Meters/></div> }
    </div>
  </main>
}

view Stops(trip: Trip) {
  <ol aria-label="Stop {trip.earlier.size + 1} of {stops_per_trip}">
    for index, name in trip.route.stops key index {
      <li
        class.passed={index < trip.earlier.size}
        aria-current={if index == trip.earlier.size { "step" } else { "false" }}
      >
        <span>{name}</span>
      </li>
    }
  </ol>
}

view Listening(is_reminder: Bool) {
  (heading, advice) = if is_reminder {
    ("Someone’s still waiting", "Remember the row, and how much you owe.")
  } else {
    ("Money’s coming forward", "Remember the row, how many people, and what they paid with.")
  }

  <div class="listening">
    <Icon name={icons.ear}/>
    <h2>
      if game.is_paused { "Pulled over" } else { {heading} }
    </h2>
    <p class="muted">{advice}</p>
    if game.is_paused {
      <button class="large" autofocus on.click={game.set_paused(false)}>"Carry on"</button>
    } else if saved.pace == :own {
      // With `disabled`, the button would lose the keyboard's focus while it waits.
      <button
        class="primary large"
        aria-disabled={not game.can_finish_shout}
        autofocus
        on.click={game.finish_shout()}
      >
        "Got it"
      </button>
    } else {
      <button class="large" autofocus on.click={game.set_paused(true)}>"Pause"</button>
    }
  </div>
}
