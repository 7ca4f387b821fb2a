// The rule that a driver never has two runs at once.
import ./changes { changed_keys }
import ./schedule { Run, Schedule }

// The rule itself, for the whole schedule.
pub spec fn no_driver_has_two_runs(schedule: Schedule) -> Bool {
  every id: Text {
    every other_id: Text {
      if id != other_id
          and schedule.runs.row(id) is some(run)
          and schedule.runs.row(other_id) is some(other) {
        not are_in_conflict(run, other)
      }
    }
  }
}

// A driver may set out on one run at the moment that another ends.
pub spec fn are_in_conflict(run: Run, other: Run) -> Bool {
  run.driver is not none
    and run.driver == other.driver
    and run.departs < other.arrives
    and other.departs < run.arrives
}

// Whether the run's driver is on another at the time.
pub fn is_double_booked(schedule: Schedule, id: Text, run: Run) -> Bool {
  claim result == any other_id: Text {
    other_id != id and schedule.runs.row(other_id) is some(other) and are_in_conflict(run, other)
  }

  driver = run.driver else return false
  unfinished_runs(schedule, driver, run.departs).any(other_id => {
    other_id != id and schedule.run(other_id).departs < run.arrives
  })
}

// The ids of the driver's runs that end after `moment`.
fn unfinished_runs(schedule: Schedule, driver: Text, moment: Moment) -> List<Text> {
  claim every id in result {
    schedule.runs.row(id) is some(run) and run.driver == driver and run.arrives > moment
  }

  claim every id: Text {
    if schedule.runs.row(id) is some(run) and run.driver == driver and run.arrives > moment {
      result.has(id)
    }
  }

  schedule.driver_runs(driver, moment).keys()
}

// Whether the change gives nobody two runs at once.
pub fn drivers_are_free(before: Schedule, after: Schedule) -> Bool {
  claim if result and after.runs.has_same_origin(before.runs) and no_driver_has_two_runs(before) {
    no_driver_has_two_runs(after)
  }

  changed_keys(before.runs, after.runs).all(id => {
    run = after.runs.get(id) else return true

    // Thousands of one driver's runs may get another truck at once, and that can't make a conflict.
    (before.runs.get(id) is some(was) and run == Run { ..was, truck: run.truck })
      or not is_double_booked(after, id, run)
  })
}
