fn plan_of(events: [(Event, Time)]) -> Plan {
  plan(events.map(((event, time)) => TrialMarker { event, time }))
}

test "a trial has its start and its resumes, but not its stop or its pauses" {
  walk = plan_of([(:stop, 9), (:resume, 6), (:start, 2), (:pause, 4)])
  expect List.filled_by(11, time => time).filter(time => walk.includes(time)) == [2, 3, 6, 7, 8]
  expect walk.play() == [Span { from: 2, to: 4 }, Span { from: 6, to: 9 }]
}

test "a pause with no resume lasts until the stop" {
  expect plan_of([(:start, 0), (:pause, 4), (:stop, 9)]).pauses == [Span { from: 4, to: 9 }]
}

test "a pause outside the trial leaves no trace" {
  expect plan_of([(:start, 0), (:stop, 5), (:pause, 5), (:resume, 8)])
    == plan_of([(:start, 0), (:stop, 5)])
}

test "markers that don't fit together make no plan" {
  expect plan_of([(:stop, 9)]) fails :no_start
  expect plan_of([(:start, 0)]) fails :no_stop
  expect plan_of([(:start, 0), (:start, 1), (:stop, 9)]) fails :two_starts
  expect plan_of([(:start, 0), (:stop, 8), (:stop, 9)]) fails :two_stops
  expect plan_of([(:start, 9), (:stop, 9)]) fails :backward
  expect plan_of([(:start, 0), (:stop, 9), (:resume, 3)]) fails :no_pause
  expect plan_of([(:start, 0), (:stop, 9), (:resume, 3), (:pause, 4)]) fails :no_pause
  expect plan_of([(:start, 0), (:stop, 9), (:pause, 3), (:pause, 4), (:resume, 5)]) fails :no_resume
}

// The model counts the pauses that are open at each instant. Every tie comes up among these.
test "every small trial agrees with counting its pauses and resumes" {
  var events: List<(Event, Time)> = [(:start, 1), (:stop, 4)]
  for event in [Event.pause, Event.pause, Event.resume, Event.resume] {
    time = each(-1..=5)
    if time >= 0 { events.push((event, time)) }
  }

  open_pauses = List.filled_by(6, now => {
    so_far = events.filter(((_, time)) => time <= now).map(((event, _)) => event)
    so_far.count(event => event == :pause) - so_far.count(event => event == :resume)
  })

  if not open_pauses.all(count => count is 0 | 1) {
    expect plan_of(events) fails :no_pause | :no_resume
    return
  }

  trial = plan_of(events)
  for now, count in open_pauses {
    is_playing = 1 <= now < 4 and count == 0
    expect trial.includes(now) == is_playing
    expect trial.play().count(span => span.has(now)) == if is_playing { 1 } else { 0 }
  }
}
