part of fixed

const has_exact_quarters: Bool = sines[0] == 0
  and sines[quarter_turn] == one
  and sines[2 * quarter_turn] == 0
  and sines[3 * quarter_turn] == -one

proof fn quarter_sines(angle: Int) {
  require angle % quarter_turn == 0
  claim (Int(cosine(angle)), Int(sine(angle))) == turned(one, 0, angle)

  prove has_exact_quarters
}
