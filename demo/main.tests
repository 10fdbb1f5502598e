import system { FakeLog, FakeStdout }

test "the demo prints its report" {
  var console = FakeStdout.new()
  status = with Console = edit console, Log = FakeLog.new() { main() }
  expect status == 0
  expect console.out.utf8_lossy() == """
    May 1: a record high, matched or topped after 1 day
    May 2: a record high, matched or topped after 3 days
    May 3: the warmest since May 2, matched or topped after 1 day
    May 4: the warmest since May 2, matched or topped after 1 day
    May 5: the warmest since May 2, matched or topped after 1 day
    May 6: a record high, matched or topped after 1 day
    May 7: a record high, still unmatched
    A record each day from May 1 to May 2
    A record each day from May 6 to May 7
    The largest sign is 14 m wide and 6 m high

    """
}
