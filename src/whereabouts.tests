import random

type Few = Int where 0 <= it < 3

data Sample { machine: Few, boot: Few, time: Few, serial: Few? }

fn whereabouts_after(reports: [Text]) -> Whereabouts {
  var whereabouts = Whereabouts.new()
  for text in reports { whereabouts.note(report.parse(text)) }
  whereabouts
}

test "the order of arrival makes no difference" (samples: List<Sample>, seed: u64) {
  var reports = List<Text>(), rng = random.new(seed)
  for sequence, sample in samples {
    header = "m{sample.machine} b{sample.boot} {sequence} {sample.time} 0"
    reports.push(
      if sample.serial is some(serial) { "HOLDS {header} S{serial}" } else { "EMPTY {header}" }
    )
  }

  in_order = whereabouts_after(reports)
  rng.shuffle(edit reports)
  shuffled = whereabouts_after(reports)

  expect shuffled.serials() == in_order.serials()
  for serial in in_order.serials() {
    expect shuffled.place_of(serial) == in_order.place_of(serial)
    expect shuffled.history(serial) == in_order.history(serial)
  }
}

test "a late report from its old machine doesn't move a module back" {
  whereabouts = whereabouts_after(["HOLDS west b 1 20 7 S", "ERROR east b 1 10 0 S 1 2 3 0"])
  expect whereabouts.place_of("S") == Place { machine: "west", slot: 7 }
}

test "a restart continues a stay, and a return begins a new one" {
  whereabouts = whereabouts_after([
    "ERROR east z 1 10 0 S 1 2 3 0",
    "ERROR east y 1 20 0 S 1 2 3 5",
    "HOLDS west x 1 30 0 S",
    "ERROR east w 1 40 0 S 1 2 3 0",
  ])
  expect whereabouts.history("S").map(((place, stay)) => "{place.machine} {stay.errors}")
    == ["east 7", "west 0", "east 1"]
}
