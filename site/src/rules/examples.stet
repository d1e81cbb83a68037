// Settings that each show off one thing that the engine does.
import ./entries { Entries }

pub table Example | title: Str     | story: Str {
  cubes           | "Cubes"        | "Turn the crank, and 1, 8, 27 and 64 come out with no multiplying at all."
  primes          | "Primes"       | "A favorite of Babbage’s. Its first forty values are all prime."
  ripple          | "Long carry"   | "Watch the third turn, when a single carry ripples up through seven nines."
  ball            | "Thrown ball"  | "A ball’s height. The engine can only add, so it adds 9999.902 to take away 0.098."
  tight           | "Overflow"     | "Three wheels stop at 999, and the square of 32 is 1024."
  circle          | "Circle areas" | "The differences are rounded to fit the wheels, and each turn adds that error in again."
  sine            | "Sines"        | "A polynomial that hugs the sine curve. Add wheels after the point to keep it right for longer."
  full            | "Full size"    | "Eight columns of 31 wheels, the size of Babbage’s Difference Engine No. 2."
}

pub table entries_for(example: Example) -> Entries {
  :cubes  => Entries { polynomial: "x^3", start: "1", wheels: 7 }
  :primes => Entries { polynomial: "x^2 + x + 41", wheels: 5 }
  :ripple => Entries { polynomial: "x", start: "9999997", wheels: 8 }
  :ball   => Entries { polynomial: "49x - 4.9x^2", step: "0.1", wheels: 7, decimals: 3, places: 3 }
  :tight  => Entries { polynomial: "x^2", start: "28", wheels: 3 }
  :circle => Entries { polynomial: "3.14159265x^2", start: "1", step: "0.1", wheels: 8, decimals: 5, places: 2 }
  :sine   => Entries { polynomial: "x - x^3/6 + x^5/120", step: "0.01", wheels: 12, decimals: 8, places: 5 }
  :full   => Entries { polynomial: "x^7", start: "20000", step: "17", wheels: 31 }
}
