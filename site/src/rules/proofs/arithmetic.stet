// Facts about multiples that several proofs use.

pub proof fn divides_back(quotient: Int, top: Int, bottom: Int) {
  require bottom > 0, quotient * bottom == top
  claim top / bottom == quotient and top % bottom == 0
}

pub proof fn multiple_times(top: Int, factor: Int, bottom: Int) {
  require bottom > 0, top % bottom == 0
  claim (top * factor) % bottom == 0
}

pub proof fn multiple_plus(a: Int, b: Int, bottom: Int) {
  require bottom > 0, a % bottom == 0, b % bottom == 0
  claim (a + b) % bottom == 0 and (a - b) % bottom == 0
}
