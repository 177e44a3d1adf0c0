import ./samples { chapel }

fn strike_toward(scene: Scene, x: F64, y: F64, z: F64) -> Strike {
  from = vec3(3.0, 1.0, 2.0)
  scene.next_strike(from, (vec3(x, y, z) - from).normalize_or_zero())
}

fn empty(room: Room) -> Scene { Scene(room, List.filled(12, false)) }

test "a ray strikes the nearest surface, which faces it" {
  scene = empty(Room { ..chapel(), floor_absorbs: 50, ceiling_absorbs: 75 })
  expect strike_toward(scene, 3.0, 9.0, 2.0)
    == Strike { distance: 8.0, normal: vec3(0.0, -1.0, 0.0), keeps: 0.8, scatter: 0.3 }
  expect strike_toward(scene, 3.0, 1.0, 0.0)
    == Strike { distance: 2.0, normal: vec3(0.0, 0.0, 1.0), keeps: 0.5, scatter: 0.3 }
  expect strike_toward(scene, 3.0, 1.0, 4.0)
    == Strike { distance: 2.0, normal: vec3(0.0, 0.0, -1.0), keeps: 0.25, scatter: 0.3 }
}

test "a ray aimed exactly at a corner doesn't get through" {
  (x, y, z) = (each(0.0, 6.0), each(0.0, 9.0), each(0.0, 2.0, 4.0))
  distance = (vec3(x, y, z) - vec3(3.0, 1.0, 2.0)).length()
  expect strike_toward(empty(chapel()), x, y, z).distance.is_near(distance, 1e-9)
}

test "a curtain absorbs only while it's closed, and only where it hangs" {
  var room = chapel(absorbs: 0)
  room.layout.curtains[0] = Curtain { ..room.layout.curtains[0], start: 1000, end: 2000, top: 3000 }
  expect strike_toward(empty(room), 4.5, 9.0, 2.0).keeps == 1.0

  // Its wall starts at x = 6, so it hangs from x = 5 to x = 4.
  room.layout.curtains[0].is_closed = true
  expect strike_toward(empty(room), 4.5, 9.0, 2.0).keeps == 0.35
  expect strike_toward(empty(room), 4.5, 9.0, 3.1).keeps == 1.0
  expect strike_toward(empty(room), each(1.5, 3.9, 5.1), 9.0, 2.0).keeps == 1.0
}

test "the floor between two close rows belongs to the nearer" {
  var room = chapel(absorbs: 0)
  room.layout.rows[1] = Row { ..samples.row_at("B", 5600), absorbs: 50 }
  expect strike_toward(empty(room), 2.7, 5.29, 0.0).keeps == 1.0
  expect strike_toward(empty(room), 2.7, 5.31, 0.0).keeps == 0.5
}

test "a person absorbs the sound that falls on their own seat" {
  var room = chapel(absorbs: 0)
  room.layout.rows[1].absorbs = 50
  scene = Scene(room, List.filled_by(12, seat => seat == 5))
  expect strike_toward(scene, 2.7, 6.9, 0.0).keeps == 0.125
  expect strike_toward(scene, 3.3, 6.5, 0.0).keeps == 0.5
  expect strike_toward(scene, 2.7, 7.0, 0.0).keeps == 1.0
  expect strike_toward(scene, 1.7, 6.5, 0.0).keeps == 1.0
}
