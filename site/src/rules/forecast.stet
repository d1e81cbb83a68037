// Says what the whole table will be like, and which wheels would do better.
import ./choice { Choice }
import ./printout { Line, spoilage_in }

// `lines` are all those of the paper that `wheels` will print, so the two can't disagree.
pub fn forecast_of(lines: [Line], wheels: Int, best: Choice) -> Text {
  spec spoiled = lines.count(line => line.mark != :sound)
  spec all_right = "These wheels will print all {lines.size} rows right."
  claim if spoiled == 0 {
    result == if best.wheels < wheels { "{all_right} So would {name_of(best)}." } else { all_right }
  }

  // It counts every marked line, and gives the first one's x.
  claim if lines.find_where(line => line.mark != :sound) is some(n) {
    result.starts_with("{spoiled} of {lines.size} rows will be marked, first at x = {lines[n].x}. ")
  }

  claim if spoiled > 0 and best.is_right {
    result.ends_with(" All would be right on {name_of(best)}.")
  }

  claim if spoiled > 0 and not best.is_right {
    result.ends_with(" No choice of wheels prints them all right.")
  }

  spoilage = spoilage_in(lines) else {
    right = "These wheels will print all {lines.size} rows right."
    return if best.wheels < wheels { "{right} So would {name_of(best)}." } else { right }
  }

  remedy = if best.is_right {
    "All would be right on {name_of(best)}."
  } else {
    "No choice of wheels prints them all right."
  }

  "{spoilage.count} of {lines.size} rows will be marked, first at x = {spoilage.first.x}. {remedy}"
}

fn name_of(choice: Choice) -> Text {
  wheels = if choice.wheels == 1 { "1 wheel" } else { "{choice.wheels} wheels" }
  if choice.decimals == 0 { wheels } else { "{wheels}, with {choice.decimals} after the point" }
}
