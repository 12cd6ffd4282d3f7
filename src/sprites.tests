import vectors { vec2 }

fn is_rectangle(sprite: Str) -> Bool { Set.of(sprite.words().map(row => row.size)).size == 1 }

test "every sprite is a rectangle" {
  expect is_rectangle(keeper_sprite(each(Pose.all), each(false, true)))
  expect Gait.all.all(gait => is_rectangle(child_sprite(gait)))
}

fn drawn(facing: Side) -> List<Text> {
  view = picture.View { center: vec2(0.0, 0.0), width: 5.0 * dot, height: dot }
  var canvas = Picture.new(5, 2, view)
  draw(edit canvas, "ssg ssg", Outfit { hair: 0, face: 0, shirt: 0, legs: 0 }, view.center, facing)
  canvas.to_frame(:glyphs).text().lines().map(line => line.pad_end(5))
}

test "a sprite stands on its feet, and is mirrored to face left" {
  expect drawn(:right)[0] == " MMw " and drawn(:left)[0] == " wMM "
}
