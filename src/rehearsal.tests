import ./history { Kind, Party }
import ./samples { one_of_each_plot }
import ./tale

fn first_stay(events: [Event]) -> Event {
  events.first_where(event => event.cause.kind is :stay) else panic("nobody stayed")
}

test "a past can't be solved once a part of its tale is taken out" {
  past = tale.invent(each(one_of_each_plot))
  expect can_be_solved(past.events, past.notebook)
  parts: List<List<Kind>> = [[:stay], [:promise], [:quarrel], [:departure, :death]]
  for kinds in parts {
    expect not can_be_solved(past.events.filter(e => not kinds.has(e.cause.kind)), past.notebook)
  }

  without_rescues = past.events.filter(e => e.cause.kind is not :rescue)
  expect can_be_solved(without_rescues, past.notebook)
    == (first_stay(past.events).cause is not :for_bell)
}

test "a past can't be solved if whoever made the promise isn't on the stones" {
  past = tale.invent(each(one_of_each_plot))
  var events = copy past.events
  for edit event in events {
    if event.cause.kind is :promise { event.who.name = none }
  }

  expect not can_be_solved(events, past.notebook)
}

test "a past can't be solved if a second family stayed" {
  past = tale.invent(each(one_of_each_plot))
  var stay = first_stay(past.events)
  stay.who.household = if stay.who.household == 0 { 1 } else { 0 }
  expect not can_be_solved(past.events + [stay], past.notebook)
}

test "a past can't be solved if a true answer leads nowhere" {
  past = tale.invent(each(one_of_each_plot))

  // Whoever finds this departure first will look for the quarrel in the wrong year.
  false_trail = samples.alone(:to_war, 1914, first_stay(past.events).other)
  expect not can_be_solved(past.events + [false_trail], past.notebook)
}
