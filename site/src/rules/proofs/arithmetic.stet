// Facts about multiples and rounding that several proofs use.
import ../fraction { is_nearest }

pub proof fn divides_back(quotient: Int, top: Int, bottom: Int) {
  require bottom > 0, quotient * bottom == top
  claim top / bottom == quotient and top % bottom == 0
}

pub proof fn multiple_times(top: Int, factor: Int, bottom: Int) {
  require bottom > 0, top % bottom == 0
  claim (top * factor) % bottom == 0

  divides_back(top / bottom * factor, top * factor, bottom)
}

pub proof fn multiple_plus(a: Int, b: Int, bottom: Int) {
  require bottom > 0, a % bottom == 0, b % bottom == 0
  claim (a + b) % bottom == 0 and (a - b) % bottom == 0

  divides_back(a / bottom + b / bottom, a + b, bottom)
  divides_back(a / bottom - b / bottom, a - b, bottom)
}

// Rounding leaves a whole number as it is.
pub proof fn nearest_to_whole(nearest: Int, top: Int, bottom: Int) {
  require bottom > 0, top % bottom == 0, is_nearest(nearest, top, bottom)
  claim nearest * bottom == top
}

// Equal fractions round alike.
pub proof fn nearest_is_unique(
  a: Int,
  a_top: Int,
  a_bottom: Int,
  b: Int,
  b_top: Int,
  b_bottom: Int,
) {
  require a_bottom > 0, b_bottom > 0, a_top * b_bottom == b_top * a_bottom
  require is_nearest(a, a_top, a_bottom), is_nearest(b, b_top, b_bottom)
  claim a == b
}
