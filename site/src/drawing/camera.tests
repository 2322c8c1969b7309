const front = Camera { subject: Dimensions(40, 20, 10), scale: 1.0, turn: 0.0, tilt: 30.0 }

fn cube_at(x: Int, y: Int, z: Int) -> Block { Block { x, y, z, size: Dimensions(1, 1, 1) } }

test "from the front, the lid is above the floor and is foreshortened" {
  whole = Block { x: 0, y: 0, z: 0, size: front.subject }
  expect front.near_faces(whole)[0].points == "-20.0,-9.3 20.0,-9.3 20.0,0.7 -20.0,0.7"
  expect front.far_faces(whole)[0].points == "-20.0,-0.7 20.0,-0.7 20.0,9.3 -20.0,9.3"
}

test "blocks are painted from the back and from the bottom, on whichever side the camera is" {
  row = [cube_at(1, 0, 0), cube_at(2, 0, 0), cube_at(0, 0, 0)]
  expect Camera { ..front, turn: 40.0 }.back_to_front(row) == [2, 0, 1]
  expect Camera { ..front, turn: -40.0 }.back_to_front(row) == [1, 0, 2]
  expect Camera { ..front, turn: 140.0 }.back_to_front([cube_at(0, 0, 0), cube_at(0, 1, 0)])
    == [1, 0]
  expect front.back_to_front([cube_at(0, 0, 1), cube_at(0, 0, 0)]) == [1, 0]
}

test "a framed box stays in its frame" (turn: u16, a: u8, b: u8, c: u8) {
  size = Dimensions(Int(a) + 1, b, c)
  (x, y) = Camera { ..Camera.framing(size, 100.0), turn: F64(turn) }.project(0, 0, size.height)
  expect x * x + y * y <= 10_000.001
}
