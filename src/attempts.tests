// Which reports of retired and stuck pages hold.
import ./sites { Site, at_t, errors_at }

test "the greatest number decides about a page, whatever the times and the order of arrival" {
  reports: List<Text> = ["STUCK m b 8 T 0 S 130", "RETIRED m b 7 T+5 0 S 130"]
  site = Site(each(reports, reports.reversed()))
  expect site.ask("REPAIRS S") == ["OK 1", "stuck page=130 faulty=no {at_t}"]
}

test "a reboot, a move or a removal puts pages back into use" {
  var site = Site(["ERROR m b 1 T 0 S 0 1 1 2", "RETIRED m b 2 T 0 S 64"])
  expect site.ask("REPAIRS S") == ["OK 1", "retired page=64 faulty=yes {at_t}"]

  site.hear([
    each(
      "HOLDS m c 1 T+1 0 S",
      "HOLDS m b 3 T 1 S",
      "HOLDS w b 1 T 0 S",
      "EMPTY m b 3 T 0",
      "HOLDS m b 3 T 0 S1",
    ),
  ])
  expect site.ask("REPAIRS S") == ["OK 0"]
}

test "a boot's reports hold again once it has the latest word on the module" {
  var site = Site(["HOLDS m c 1 T+100 0 S", "RETIRED m b 1 T 0 S 64"])
  expect site.ask("REPAIRS S") == ["OK 0"]

  site.hear(["HOLDS m b 2 T+200 0 S"])
  expect site.ask("REPAIRS S") == ["OK 1", "retired page=64 faulty=no {at_t}"]
}

test "a module that comes back to its slot has its earlier reports again, unless the boot is new" {
  var site = Site(["RETIRED m b 1 T 0 S 64", "EMPTY m b 2 T+10 0"])
  expect site.ask("REPAIRS S") == ["OK 0"]

  site.hear(["HOLDS m b 3 T+20 0 S"])
  expect site.ask("REPAIRS S") == ["OK 1", "retired page=64 faulty=no {at_t}"]

  site.hear(["HOLDS m c 1 T+30 0 S"])
  expect site.ask("REPAIRS S") == ["OK 0"]
}

test "after a clock is set back, the old boot's pages stay retired until a later HOLDS" {
  var site = Site(errors_at(["1 100 1", "1 100 2", "1 100 3"]))
  site.hear(["RETIRED m b 4 T+240 0 S 6402", "RETIRED m b 5 T+240 0 S 6403"])
  site.hear(["HOLDS m c 1 T+120 0 S"])
  expect site.pages(64) == ""

  site.hear(["HOLDS m c 2 T+720 0 S"])
  expect site.pages(64) == "6402,6403"
  expect site.ask("REPAIRS S") == ["OK 0"]
  expect site.ask("HISTORY S")[0] == "OK 1"
}
