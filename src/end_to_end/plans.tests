// Which plans the command takes, and what it says of the others.
import server/scenarios
import ./harness { Mine, Point, refusal }

test "two points that would show the same name are refused" with scenarios {
  mine = Mine {
    grid: "w w\n\n60 60\n",
    points: [Point { name: "\u{c5}", x: 1 }, Point { name: "A\u{30a} ", x: 2 }],
  }

  expect mine.run() == refusal("plan: point \"A\u{30a} \" has the same name as another")
}

test "an unknown name in `after` is refused" with scenarios {
  mine = Mine {
    grid: "w w\n\n60 60\n",
    points: [Point { name: "North", x: 1 }, Point { name: "South", x: 2, after: ["Nroth"] }],
  }

  expect mine.run() == refusal(`plan: point "South" is after "Nroth", but no point has that name`)
}

test "a point in solid rock is reported before an earlier one's unknown name" with scenarios {
  mine = Mine {
    grid: "w w\n\n60 #\n",
    points: [Point { name: "A", x: 1, after: ["Nowhere"] }, Point { name: "B", x: 2 }],
  }

  expect mine.run() == refusal(`plan: point "B" is in solid rock`)
}

test "points that wait in a circle are refused" with scenarios {
  mine = Mine {
    grid: "w w w w\n\n60 60 60 60\n",
    points: [
      Point { name: "East", x: 1 },
      Point { name: "West", x: 2, after: ["North"] },
      Point { name: "North", x: 3, after: ["East", "South"] },
      Point { name: "South", x: 4, after: ["North"] },
    ],
  }

  expect mine.run() == refusal(`plan: points wait in a circle: "North" after "South" after "North"`)
}

test "a negative minimum is refused" with scenarios {
  mine = Mine { grid: "w\n\n60\n", points: [Point { name: "A", x: 1, min_buckets: -1 }] }

  refused = mine.run()
  expect refused.exit_code == 2 and refused.stdout == ""
  expect refused.stderr.contains("min_buckets")
}
