// The proofs take these definitions as given, so each kind of end is tried here by hand.
import ./samples { contour, crack }

const smooth = Crack { pattern: 2, contour, is_smooth: true }

table Kind      | end: End          | is_foot: Bool | is_rim: Bool {
  base          | :base(contour)    | true          | false
  lip           | :lip(contour)     | false         | true
  collar        | :collar(contour)  | true          | true
  tongue        | :tongue(crack(1)) | false         | false
  groove        | :groove(crack(1)) | false         | false
  smooth_tongue | :tongue(smooth)   | false         | true
  smooth_groove | :groove(smooth)   | false         | true
}

test "a pot stands on a base or a collar, and ends in a lip, a collar or a smooth break" {
  kind = each(Kind.all)
  expect kind.end.can_be_foot() == kind.is_foot and kind.end.can_be_rim() == kind.is_rim
}

test "an end fits only the other side of its own crack" {
  (one, other) = (each(Kind.all), each(Kind.all))
  pairs = [(Kind.tongue, Kind.groove), (Kind.smooth_tongue, Kind.smooth_groove)]
  expect one.end.fits(other.end) == (pairs.has((one, other)) or pairs.has((other, one)))
}

test "cracks that differ in any one way don't fit" {
  other = each(
    Crack { ..smooth, pattern: 3 },
    Crack { ..smooth, contour: Contour { ..contour, radius: 51 } },
    Crack { ..smooth, contour: Contour { ..contour, flare: 1 } },
    Crack { ..smooth, is_smooth: false },
  )

  expect not End.tongue(smooth).fits(:groove(other)) and not End.groove(smooth).fits(:tongue(other))
}
