// The requests that an operator makes about alerts.
import server/scenarios { send_sigterm, start, wait, write_bytes }
import ../samples { coast, region, town }
import ./harness { alert, ask, broadcast, from_now, with_server }

with scenarios

test "an operator can ask why an alert was dropped, even after a restart" {
  with_server(() => {
    big_expires = from_now(10s)
    _ = broadcast(alert("big 1 2 flood", region, lasts: 10s))
    _ = broadcast(alert("small 1 1 flood", town, lasts: 20s))
    wait(30s)
    send_sigterm()
    start([])

    reply = ask("WHY small")
    expect reply.map(line => line.cut(' ').1 else "")
      == ["3", "1 superseded by big 1", "1 forwarded", "1 expired"]

    // A note has the time at which the server acted, and its timers count in milliseconds.
    expect reply[2].starts_with(big_expires.trim_suffix("Z"))
    expect ask("WHY unheard-of") == ["OK 0"]
  })
}

test "a line that isn't a request closes the connection" {
  with_server(() => {
    reply =
      write_bytes("stranger", "{each("HELLO", "WHY", "WHY {"a".repeat(2_000)}")}\nWHY a\n", 1s)
    expect reply.bytes() == "ERR request\n"
    expect reply.is_closed()
  })
}

test "an operator can ask what's active, everywhere or at one point" {
  with_server(() => {
    times = "2027-01-01T00:00:00.000Z 2028-01-01T00:00:00.000Z"
    _ = broadcast("small 1 1 flood {times} {town}")
    _ = broadcast("shore 1 2 flood {times} {coast}")
    _ = broadcast("big 1 3 flood {times} {region}")
    _ = broadcast("later 1 9 flood 2027-12-01T00:00:00Z 2028-01-01T00:00:00Z {region}")

    expect ask("ACTIVE") == [
      "OK 3",
      "big 1 3 flood {times} forwarded",
      "shore 1 2 flood {times} forwarded",
      "small 1 1 flood {times} superseded by big 1",
    ]
    expect ask("ACTIVE 95,15")
      == ["OK 2", "big 1 3 flood {times} shown", "shore 1 2 flood {times} suppressed by big 1"]
    expect ask("ACTIVE 105,15") == ["OK 1", "shore 1 2 flood {times} shown"]
    expect ask("ACTIVE -1,15") == ["OK 0"]
  })
}
