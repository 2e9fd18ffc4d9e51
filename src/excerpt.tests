import ./fixtures { recorded, span }
import ./record { Reading }

test "an excerpt is indexed by the record's places, however many samples are missing before it" {
  gap = each(0, 5)
  readings: List<Reading> = List.filled(10, some(i32(9))) + List.filled(gap, none)
  record = recorded(readings + [3, -4, -2_147_483_648, 9])
  var excerpt = Excerpt(Piece(record, span(10, gap + 12)))
  excerpt.extend(Piece(record, span(gap + 12, gap + 13)))
  expect excerpt.places(span(gap + 11, gap + 13)) == span(11, 13)
  expect excerpt.to() == 13 and excerpt.sample(11) == -4
  expect excerpt.shaking(10, 12) == 7 and excerpt.shaking(11, 13) == 2_147_483_652
}
