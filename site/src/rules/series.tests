import ./figures
import ./samples { series_of }

fn starting(series: Series) -> List<Text> { series.starting_differences().map(figures.ratio) }

test "values are exact, even at thirds" {
  series = series_of("x^2/2 - 1", "-1/2", "1/3")
  expect [0, 1, 2].map(row => figures.ratio(series.x(row))) == ["−1/2", "−1/6", "1/6"]
  expect [0, 1, 5].map(row => figures.ratio(series.value(row))) == ["−7/8", "−71/72", "−23/72"]
}

test "the second and third differences are taken from the row before the start" {
  // The cubes of 1 to 4 are 1, 8, 27 and 64. They rise by 7, 19 and 37, and those by 12 and 18.
  expect starting(series_of("x^3", "2", "1")) == ["8", "19", "12", "6"]
}

test "a constant needs only its result column" {
  expect starting(series_of("7", "0", "1")) == ["7"]
}

test "a step of zero has no differences" {
  expect starting(series_of("x^2", "3", "0")) == ["9", "0", "0"]
}
