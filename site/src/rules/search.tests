import ./samples { bowls, by_hand, contour, course, crack, jar, two_bowls }
import ./shards { End }

test "two bowls have just the two assemblies" { expect assemblies(two_bowls()) == [jar(), bowls()] }

test "a course with a sharp break and nothing to meet it has none" {
  expect assemblies([course(:base(contour), :tongue(crack(1)))]).is_empty()
}

table Kind      | end: End {
  base          | :base(contour)
  lip           | :lip(contour)
  collar        | :collar(contour)
  tongue        | :tongue(crack(1))
  groove        | :groove(crack(1))
  smooth_tongue | :tongue(crack(2, is_smooth: true))
  smooth_groove | :groove(crack(2, is_smooth: true))
}

test "the search finds just what a player could build" (
  a: (Kind, Kind),
  b: (Kind, Kind),
  c: (Kind, Kind),
) {
  courses = [a, b, c].map(((plain, dotted)) => course(plain.end, dotted.end))
  found = assemblies(courses)
  built = by_hand(courses)
  expect found.size == built.size and built.all(layout => found.has(layout))
}
