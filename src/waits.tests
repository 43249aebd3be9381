fn at(minutes: Int) -> Moment { Moment.from_seconds(minutes * 60) }

fn Waits.give(edit self, names: Str, minutes: Int) {
  @hand_to(Set.of(names.words().map<Person>(name => name)), at(minutes))
}

test "time adds up over a person's turns, and skips the gaps" {
  var waits = Waits()
  waits.give("ann", 0)
  waits.give("zed", 10)
  waits.give("ann", 40)
  expect waits.of("ann").this_turn(at(45)) == 5m and waits.of("ann").total(at(45)) == 15m
  expect waits.of("zed").this_turn(at(45)) == 0s and waits.of("zed").total(at(45)) == 30m
  expect waits.of("bob").total(at(45)) == 0s
}

test "a turn goes on while others come and go" {
  var waits = Waits()
  waits.give("ann bob", 0)
  waits.give("ann zed", 10)
  expect waits.of("ann").running_since == at(0) and waits.of("zed").running_since == at(10)
}

test "a clock that's set back takes nothing from earlier turns" {
  var waits = Waits()
  waits.give("ann", 0)
  waits.give("zed", 10)
  waits.give("ann", 20)
  expect waits.of("ann").total(at(5)) == 10m
  waits.give("zed", 5)
  expect waits.of("ann").total(at(60)) == 10m
}
