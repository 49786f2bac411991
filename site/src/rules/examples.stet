// Made-up shifts at a copper concentrator, each of which shows one thing that assays do.
import ./sheet { Entries, Entry, Sheet }

pub table Example | title: Str            | story: Str {
  ordinary        | "An ordinary shift"   | "Three metals give three slightly different splits, and small adjustments settle it."
  suspect         | "A suspect sample"    | "The molybdenum in the feed reads far too high. See how the working picks it out."
  out_of_range    | "Iron out of range"   | "The feed seems to hold less iron than either product, which no split can explain."
  umpired         | "Fixed by the umpire" | "An umpire lab has settled two copper grades, so the other measurements have to give."
  swapped         | "Swapped labels"      | "The feed and waste bags were mixed up, and the sums ask for a negative tonnage."
}

fn entry(grade: Str, uncertainty: Str) -> Entry { Entry { grade, uncertainty } }

fn entries(feed: Entry, concentrate: Entry, waste: Entry) -> Entries {
  Entries { feed, concentrate, waste }
}

fn swap_feed_and_waste(metal: Entries) -> Entries {
  entries(metal.waste, metal.concentrate, metal.feed)
}

const ordinary_shift = Sheet {
  tonnes: "96000",
  copper: entries(entry("0.82", "0.015"), entry("28.4", "0.3"), entry("0.085", "0.004")),
  iron: entries(entry("3.62", "0.08"), entry("27.1", "0.4"), entry("2.95", "0.07")),
  molybdenum: entries(entry("0.021", "0.001"), entry("0.61", "0.02"), entry("0.0068", "0.0005")),
}

pub fn Example.sheet(self) -> Sheet {
  var shift = ordinary_shift
  match self {
    :ordinary => {}
    :suspect => shift.molybdenum.feed.grade = "0.029"
    :out_of_range => shift.iron.feed = entry("2.87", "0.3")
    :umpired => {
      shift.copper.feed = Entry { grade: "0.87", uncertainty: "0.015", is_fixed: true }
      shift.copper.concentrate.is_fixed = true
    }
    :swapped => {
      shift.copper = swap_feed_and_waste(shift.copper)
      shift.iron = swap_feed_and_waste(shift.iron)
      shift.molybdenum = swap_feed_and_waste(shift.molybdenum)
    }
  }

  shift
}
