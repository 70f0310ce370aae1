part of matrix

proof fn roll_is_exact(then: Matrix, angle: Int, vector: Vector) {
  require angle % quarter_turn == 0, vector.is_within(max_turned), are_within(then.rows, 3 * one)

  spec turn = about_z(angle)
  spec moved = turn.apply(vector)
  claim (moved.y, moved.x) == turned(vector.y, vector.x, angle) and moved.z == vector.z
  claim then.times(turn).apply(vector) == then.apply(moved)

  quarter_sines(angle)
  prove (moved.y, moved.x) == turned(vector.y, vector.x, angle) and moved.z == vector.z

  prove every row in then.rows { dot(row_times(row, turn), vector) == dot(row, moved) } by {
    product = row_times(row, turn)
    prove (Int(product[0]), Int(product[1])) == turned(row[0], row[1], angle)
      and product[2] == row[2]
  }
}

proof fn pitch_is_exact(then: Matrix, angle: Int, vector: Vector) {
  require angle % quarter_turn == 0, vector.is_within(max_turned), are_within(then.rows, 3 * one)

  spec turn = about_x(angle)
  spec moved = turn.apply(vector)
  claim (moved.z, moved.y) == turned(vector.z, vector.y, angle) and moved.x == vector.x
  claim then.times(turn).apply(vector) == then.apply(moved)

  quarter_sines(angle)
  prove (moved.z, moved.y) == turned(vector.z, vector.y, angle) and moved.x == vector.x

  prove every row in then.rows { dot(row_times(row, turn), vector) == dot(row, moved) } by {
    product = row_times(row, turn)
    prove (Int(product[1]), Int(product[2])) == turned(row[1], row[2], angle)
      and product[0] == row[0]
  }
}

proof fn yaw_is_exact(angle: Int, vector: Vector) {
  require angle % quarter_turn == 0, vector.is_within(max_turned)

  spec turn = about_y(angle)
  spec moved = turn.apply(vector)
  claim (moved.z, moved.x) == turned(vector.z, vector.x, angle) and moved.y == vector.y

  quarter_sines(angle)
}
