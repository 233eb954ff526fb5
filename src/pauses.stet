// Finds long pauses near freezing, or "zero curtains", in which latent heat holds the temperature
// still while the water in the ground freezes or melts.
import time
import ./days { Span }
import ./freezing { near_freezing }
import ./layers

const min_days = 7
const max_missing_days = 2  // After a longer silence, nobody knows that the pause went on.

// How the ground was on the day before or after a pause. It's unknown if there were no readings.
pub type Phase = frozen | thawed | unknown

pub data Pause { first: time.Date, last: time.Date, before: Phase, after: Phase }

pub fn Pause.days(self) -> Int { time.days_between(@first, @last) + 1 }

// Follows one sensor. Give it the days on which that worked, in order.
pub type Finder {
  found: List<Pause> = [],
  current: Pause? = none,
  latest_date: time.Date? = none,
  latest_phase: Phase = :unknown,
}

pub fn Finder.new() -> Finder { Finder {} }

pub fn Finder.add(edit self, date: time.Date, span: Span) {
  if @latest_date is some(latest) and time.days_between(latest, date) - 1 > max_missing_days {
    @end_pause(:unknown)
  }

  @latest_date = date
  if -near_freezing <= span.coldest and span.warmest <= near_freezing {
    first = @current?.first else date
    @current = Pause { first, last: date, before: @latest_phase, after: :unknown }
  } else {
    @end_pause(if layers.is_thawed((span.coldest + span.warmest) / 2) { :thawed } else { :frozen })
  }
}

fn Finder.end_pause(edit self, phase: Phase) {
  if @current.take() is some(pause) and pause.days() >= min_days {
    @found.push(Pause { ..pause, after: phase })
  }

  @latest_phase = phase
}

pub fn Finder.finish(take self) -> List<Pause> {
  @end_pause(:unknown)
  @found
}
