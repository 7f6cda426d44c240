const laptop = vec2(1280, 720)

test "at first a wide window shows the whole world" {
  expect Viewport().camera(laptop) == Camera2d { top_left: vec2(0, 0), size: world_size }
  expect Viewport().place_under(vec2(1480, 720), vec2(100, 360)).length() - 36 < 0.01
}

test "zooming keeps the place under the pointer" {
  var viewport = Viewport()
  viewport.follow(laptop, vec2(900, 300), vec2(900, 300), 2)
  expect (viewport.place_under(laptop, vec2(900, 300)) - vec2(90, 30)).length() < 0.01
  expect viewport.camera(laptop).size == world_size / 2
}

test "the world can't be dragged out of sight" {
  var viewport = Viewport()
  viewport.follow(laptop, vec2(0, 0), vec2(9000, 9000), 2)
  expect viewport.camera(laptop).top_left == vec2(0, 0)
}
