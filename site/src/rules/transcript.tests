import ./entries { Entries }
import ./printout { lines_of }
import ./tabulation { tabulate }

fn first_rows(entries: Entries) -> Text {
  series = entries.series() else panic("the entries are unreadable")
  transcript_of("−x", lines_of(tabulate(entries.settings_for(series), 3)))
}

test "the numbers get a hyphen, and the heading keeps its minus sign" {
  expect first_rows(Entries { polynomial: "3x", start: "-2/3", step: "1/3", wheels: 2 })
    == "−x\n-2/3\t-2\n-1/3\t-1\n0\t0\n1/3\t1\n"
}

test "rows that are alike are all kept" {
  expect first_rows(Entries { polynomial: "x", start: "7", step: "0", wheels: 1 })
    == "−x\n7\t7\n7\t7\n7\t7\n7\t7\n"
}

test "an overflowed row has the printed value, and its mark" {
  expect first_rows(Entries { polynomial: "x^2", start: "30", wheels: 3 })
    == "−x\n30\t900\n31\t961\n32\t24\toverflow\n33\t89\toverflow\n"
}

test "a drifted row has its mark, and one that's rightly rounded has none" {
  thirds = Entries { polynomial: "x", step: "2/3", wheels: 3, decimals: 1, places: 1 }
  expect first_rows(thirds) == "−x\n0\t0.0\n2/3\t0.7\n4/3\t1.4\tdrift ↑\n2\t2.1\tdrift ↑\n"
  expect first_rows(Entries { ..thirds, polynomial: "-x" })
    == "−x\n0\t0.0\n2/3\t-0.7\n4/3\t-1.4\tdrift ↓\n2\t-2.1\tdrift ↓\n"
}
