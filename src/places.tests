import ./raw_csv

// Each path is a list of positions in meters, such as "0,0 10,5". Returns the number of the place
// of each of the first line's crossings.
fn numbered(paths: [Str], distance: VoteDistance) -> List<Size> {
  lines = paths.map(path => raw_csv.parse("{raw_csv.header}{path.replace(" ", ",7\n")},7"))
  found = crossings.find(lines.map(samples => samples[..]))
  numbers(group(lines[0], found[0], distance))
}

test "the distance includes its end, and is measured in a straight line" {
  detour = "0,0 -900,0 -900,40 30,40"
  expect numbered([detour, "0,0 30,40"], each(50, Int.max_value())) == [1, 1]
  expect numbered([detour, "0,0 30,40"], 49) == [1, 2]
  expect numbered(["0,0 -900,0 -900,40 30.1,40", "0,0 30.1,40"], 50) == [1, 2]
}

test "a stretch that two lines share is one place, however long" {
  expect numbered(["0,0 400,0 800,0 1200,0", "0,0 1200,0"], 400) == [1, 1, 1, 1]
}

test "crossings on one leg are taken along it, and not in the other line's order" {
  weave = "0,-5 0,5 800,5 800,-5 400,-5 400,2 2000,2 2000,-5"
  expect numbered(["-100,0 3000,0", weave], 500) == [1, 1, 1, 2]
  expect numbered(["3000,0 -100,0", weave], 500) == [2, 2, 2, 1]
}

test "coming back is a new place only after a crossing somewhere else" {
  expect numbered(["0,-5 0,5 900,5 1,5 1,-5", "-10,0 1000,0"], 500) == [1, 1]
  expect numbered(["0,-5 0,5 900,5 900,-5 1,-5 1,2", "-10,0 1000,0"], 500) == [1, 2, 3]
}

test "another line's crossings neither join two places nor split one" {
  paths: List<Str> = ["0,0 900,0", "0,0 0,5 800,5 800,0", "400,-1 400,1"]
  expect numbered(paths, 500) == [1, 2, 1]
  expect numbered(paths, 800) == [1, 1, 1]
}

test "at a distance of 0, crossings at the same position are still one place" {
  expect numbered(["0,0 9,0", "5,-1 5,1 5,-1 6,1"], 0) == [1, 1, 2]
}

test "a line with no crossings has no places" {
  expect numbered(["0,0 9,0", "0,1 9,1"], 500).is_empty()
}
