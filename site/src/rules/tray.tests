import ./samples { bowls, contour, course, crack, jar, two_bowls }

test "one look at the finger marks settles the jar and the bowls" {
  tray = Tray.checked(two_bowls(), 2) else panic("it's a fair tray")
  expect tray.assemblies == [jar(), bowls()]
  expect tray.plan == [Test { shard: 2, method: :marks }]
  expect tray.budget == 3
}

test "a tray with one assembly is refused" {
  expect Tray.checked([course(:base(contour), :lip(contour))], 5) is none
}

test "only clay tells which lip was on which base, and only if there's a base to match" {
  lips = List.filled(2, course(:groove(crack(1)), :lip(contour)))
  on_bases = lips + List.filled(2, course(:base(contour), :tongue(crack(1))))
  expect Tray.checked(on_bases, 0)?.plan == [Test { shard: 0, method: :clay }]

  on_collars = lips + List.filled(2, course(:collar(contour), :tongue(crack(1))))
  expect Tray.checked(on_collars, 9) is none
}
