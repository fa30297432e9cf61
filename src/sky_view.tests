import ./helpers { rehearsed }

test "a kite and its line are drawn where the kite is, at the time that it's there" {
  // 10 meters fill the height of the sky, and the kites are 5 meters each side of its middle.
  text = "pilot A at -5\npilot B at 5\nspeed 10\nA: line up 10\nwait 1\nA: line right 10"
  svg = draw(Movie { length: 4_000_000, still: 3_000_000 }, rehearsed(text)).text()
  times = "keyTimes='0;0.25;0.5;0.75;1'"
  expect svg.contains("{times} values='222 440;222 44;222 44;618 44;618 44'")
  expect svg.contains(
    "{times} values='222 440 222 484;222 44 222 484;222 44 222 484;618 44 222 484;"
  )
  expect svg.contains("{times} values='618 440;618 440;618 440;618 440;618 440'")
}
