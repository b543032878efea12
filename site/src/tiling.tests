fn names(width: Length, height: Length) -> Text {
  tiles(Extent { width, height }).map(tile => tile.name()).join(" ")
}

expect names(50, 50) == "A1" and names(190, 240) == "A1"
expect names(191, 240) == "A1 B1" and names(190, 241) == "A1 A2"
expect names(370, 470) == "A1 B1 A2 B2" and names(371, 50) == "A1 B1 C1"
expect names(3000, 3000).ends_with("Q13")
expect Tile { row: 2, column: 1 }.area() == Area { x: 180, y: 460, width: 190, height: 240 }
