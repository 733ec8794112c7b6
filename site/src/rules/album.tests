fn award(edit album: Album, place: Place, angle: Int, stiffness: Int, shove: Int) -> Bool {
  album.award(place, Walk(place.street(), Setup { angle, stiffness, shove }))
}

test "a stamp is won once for each street and gait, and keeps its first setup" {
  var album = Album()
  expect award(edit album, :lather, 180, 120, 12)
  expect not award(edit album, :lather, 230, 65, 17)
  expect award(edit album, :lather, 225, 120, 8)
  expect award(edit album, :plug, 235, 65, 28)
  expect album.stamps.map(stamp => (stamp.place, stamp.gait, Int(stamp.setup.angle)))
    == [(:lather, :stroll, 180), (:lather, :limp, 225), (:plug, :stroll, 235)]
}

test "a stroll into a drain wins nothing, and nor does a stagger to the sea" {
  var album = Album()
  expect not award(edit album, :loofah, 180, 120, 12)
  expect not award(edit album, :lather, 190, 165, 6)
  expect album.stamps.is_empty()
}
