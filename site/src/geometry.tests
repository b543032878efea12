const wide = Extent { width: 40, height: 10 }
const tall = Extent { width: 10, height: 30 }

expect join(wide, tall, :across, 5) == Joined {
  extent: Extent { width: 55, height: 30 },
  first: wide.at(0, 10),
  second: tall.at(45, 0),
}

expect join(wide, tall, :downward, 5).second == tall.at(15, 15)
expect join(Extent {}, tall, :downward, 5).extent == tall
expect tall.at(12, 0).mirrored(Area { x: 10, width: 100, height: 30 }) == tall.at(98, 0)
