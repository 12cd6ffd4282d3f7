fn drawn(event: news.Event, age: Int) -> Text {
  view = picture.View { center: camera.center, width: camera.width, height: camera.height }
  var canvas = Picture.new(80, 22, view)
  draw(edit canvas, News { tick: 100, place: vec3(0.0, 9.0, 0.0), event }, 100 + age)
  canvas.to_frame(:glyphs).text()
}

test "an effect shows at once, and has gone before its news is dropped" {
  event = each(news.Event.hit_stone, :punched, :thrown_back, :own_goal(7), :saved(:pip))
  expect not drawn(event, 1).is_blank() and drawn(event, 59).is_blank()
}
