import ./helpers { date, today }

fn facts() -> Facts {
  var tickets = Map<Text, TicketState>()
  tickets["1"] = :closed
  tickets["2"] = :open
  tickets["3"] = :unrecognized("wontfix")
  Facts { today: today(), tickets }
}

fn ticket(id: Str) -> Condition { :event(:ticket(id)) }
fn status_of(event: Event) -> Status { Condition.event(event).status(facts()) }

test "a day is due from that day on" {
  expect status_of(:day(date("2027-01-08"))) == :due
  expect status_of(:day(date("2027-01-09"))) == :due
  expect status_of(:day(date("2027-01-10"))) == :waiting
  expect status_of(:day(date("9999-12-31"))) == :waiting
}

test "a day with no year is unclear until the latest day that it could be" {
  expect status_of(:yearless_day("January", date("2027-01-09"))) == :due
  expect status_of(:yearless_day("January", date("2027-01-10"))) == :unclear
}

test "what isn't known is unclear" {
  expect status_of(each(:ticket("3"), :ticket("4"), :unread("it rains"), :unstated)) == :unclear
}

test "a known part can settle a condition that has an unknown part" {
  expect Condition.all([ticket("1"), ticket("4")]).status(facts()) == :unclear
  expect Condition.all([ticket("4"), ticket("2")]).status(facts()) == :waiting
  expect Condition.any([ticket("4"), ticket("1")]).status(facts()) == :due
  expect Condition.any([ticket("2"), ticket("4")]).status(facts()) == :unclear
  expect Condition.any([ticket("2"), ticket("2")]).status(facts()) == :waiting
}

test "only the parts that settle the status are deciding events" {
  either = Condition.any([ticket("1"), ticket("2")])
  expect either.deciding_events(facts()) == [:ticket("1")]
  expect Condition.all([either, ticket("4")]).deciding_events(facts()) == [:ticket("4")]
  expect Condition.all([ticket("4"), ticket("2")]).deciding_events(facts()) == [:ticket("2")]
}

test "a description shows how the parts are grouped" {
  condition = Condition.all([:event(:day(date("2026-04-01"))), :any([ticket("1"), ticket("2")])])
  expect condition.describe() == "2026-04-01 arrives and (ticket 1 closes or ticket 2 closes)"
}
