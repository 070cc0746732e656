import random
import ./model

type Few = Int where 0 <= it < 3

data Sample { machine: Few, boot: Few, time: Few, serial: Few? }

fn whereabouts_after(reports: [Text]) -> Whereabouts {
  var whereabouts = Whereabouts.new()
  for text in reports { whereabouts.note(report.parse(text)) }
  whereabouts
}

test "the order of arrival makes no difference" (samples: List<Sample>, seed: u64) {
  var reports = List<Text>(), rng = random.new(seed)
  for sequence, sample in samples {
    header = "m{sample.machine} b{sample.boot} {sequence} {sample.time} 0"
    reports.push(
      if sample.serial is some(serial) { "HOLDS {header} S{serial}" } else { "EMPTY {header}" }
    )
  }

  in_order = whereabouts_after(reports)
  rng.shuffle(edit reports)
  shuffled = whereabouts_after(reports)

  expect shuffled.serials() == in_order.serials()
  for serial in in_order.serials() {
    expect shuffled.place_of(serial) == in_order.place_of(serial)
    expect shuffled.history(serial) == in_order.history(serial)
  }
}

test "a late report from its old machine doesn't move a module back" {
  whereabouts = whereabouts_after(["HOLDS west b 1 20 7 S", "ERROR east b 1 10 0 S 1 2 3 0"])
  expect whereabouts.place_of("S") == Place { machine: "west", slot: 7 }
}

test "a restart continues a stay, and a return begins a new one" {
  whereabouts = whereabouts_after([
    "ERROR east z 1 10 0 S 1 2 3 0",
    "ERROR east y 1 20 0 S 1 2 3 5",
    "HOLDS west x 1 30 0 S",
    "ERROR east w 1 40 0 S 1 2 3 0",
  ])
  expect whereabouts.history("S").map(((place, stay)) => "{place.machine} {stay.errors}")
    == ["east 7", "west 0", "east 1"]
}

// Few times and places make ties and overlapping stays common.
test "places and histories are as the model says" (samples: List<(Sample, Few, Few?)>, seed: u64) {
  var texts = List<Text>(), rng = random.new(seed)
  for sequence, (sample, slot, suppressed) in samples {
    header = "m{sample.machine} b{sample.boot} {sequence} {sample.time} {slot}"
    texts.push(match (sample.serial, suppressed) {
      (some(serial), some(count)) => "ERROR {header} S{serial} 1 2 3 {count}"
      (some(serial), none) => "HOLDS {header} S{serial}"
      (none, _) => "EMPTY {header}"
    })
  }

  reports = texts.map(text => report.parse(text))
  rng.shuffle(edit texts)
  whereabouts = whereabouts_after(texts)
  for serial in ["S0", "S1", "S2"] {
    expect whereabouts.knows(serial) == not model.reports_of(serial, reports).is_empty()
    expect whereabouts.place_of(serial) == model.place_of(serial, reports)
    expect whereabouts.history(serial) == model.history(serial, reports)
  }
}

// The module moves on by one slot or more, and its new machine then boots once or more.
data Leg { slots_skipped: Few, restarts: Few, suppressed: Few }

test "a history retraces the module's real journey" (legs: List<Leg>, seed: u64) {
  var texts = List<Text>(), journey = List<(Place, Stay)>(), rng = random.new(seed)
  var position = 0, time = 0
  for leg in legs {
    position = (position + 1 + leg.slots_skipped) % 4
    place = Place { machine: "m{position / 2}", slot: position % 2 }
    first = Moment.from_seconds(time + 1)
    for _ in 0..=leg.restarts {
      boot = "{place.machine} {rng.below(100)}-{time}"
      texts.push("HOLDS {boot} 0 {time + 1} {place.slot} S")
      texts.push("ERROR {boot} 1 {time + 2} {place.slot} S 1 2 3 {leg.suppressed}")
      time += 2
    }

    errors = (leg.restarts + 1) * (leg.suppressed + 1)
    journey.push((place, Stay { first, last: Moment.from_seconds(time), errors }))
  }

  rng.shuffle(edit texts)
  whereabouts = whereabouts_after(texts)
  expect whereabouts.history("S") == journey
  expect whereabouts.place_of("S") == journey.last().map(((place, _)) => place)
}

test "within one second, ids are compared by machine, then boot, then number" {
  (lesser, greater) = each(("a z 9", "b a 1"), ("a a 9", "a b 1"), ("a a 9", "a a 10"))
  expect whereabouts_after(["HOLDS {greater} 5 0 S", "HOLDS {lesser} 5 1 S"]).place_of("S")?.slot
    == 0
}
