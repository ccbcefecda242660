import random
import ../spelling/alphabet { word_of }

test "the guest can still write when their own island has spread across their lines" {
  var land = Country.new(random.new(1)), pen = Pen.for_guest()
  for _ in 0..9000 { _ = land.proofread(word_of("verry"), vec2(0, 32), :guest, 0) }
  expect not land.is_open_water(vec2(0, 32))
  pen.wait(8)
  expect pen.find_room(14, land) is not none
}
