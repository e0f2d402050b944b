test "a fraction in lowest terms has no common factor left" (top: u8, bottom: u8) {
  lowest = Fraction(top, Int(bottom) + 1).in_lowest_terms()
  small_top = lowest.top.to_u64() else panic("it's small")
  small_bottom = lowest.bottom.to_u64() else panic("it's small")
  for factor in 2..=256 {
    expect Int(small_top) % factor != 0 or Int(small_bottom) % factor != 0
  }
}

expect Fraction(3, 8).to_float() == 0.375
