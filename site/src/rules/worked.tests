// Whole answers that were worked out apart from this program, in Python with 60-digit decimals, by
// bisection for each metal's moves and a ternary search for the split.
import ./adjustments
import ./figures
import ./link
import ./samples { balanced }
import ./tally

data Worked {
  // The tonnes, and then each grade and its uncertainty, as a link has them.
  assays: Text,
  split: F64,
  misfit: F64,
  recovery: Text,
  furthest: Text,
  // In the order of the sheet.
  adjusted: List<F64>,
}

fn expect_answer(wanted: Worked) {
  found = balanced(link.read(wanted.assays + "_end")?.sample() else panic("these are valid assays"))
  expect (found.split.fraction() - wanted.split).abs() <= 1e-8
  expect (adjustments.misfit(found) - wanted.misfit).abs() <= 1e-4
  expect tally.copper_recovery(found) == wanted.recovery

  furthest = adjustments.furthest(found) else panic("something moved")
  expect "{figures.measurement(furthest.metal, furthest.stream)}, {furthest.sigmas().to_fixed(3)}"
    == wanted.furthest
  for it in adjustments.ranked(found) {
    expect (F64(it.adjusted) - wanted.adjusted[3 * Int(it.metal) + Int(it.stream)]).abs() <= 1e-5
  }
}

test "one suspect assay" {
  expect_answer(Worked {
    assays: "96000"
      + "_0.82_0.015_28.4_0.3_0.085_0.004"
      + "_3.62_0.08_27.1_0.4_2.95_0.07"
      + "_0.029_0.001_0.61_0.02_0.0068_0.0005",
    split: 0.026938165,
    misfit: 25.74732,
    recovery: "90.3%",
    furthest: "Molybdenum in the feed, -3.897",
    adjusted: [
      0.8404436, 28.1797150, 0.0835854, 3.6088454, 27.1075121, 2.9583102, 0.0251028, 0.6519931,
      0.0077480,
    ],
  })
}

test "a feed that's out of range" {
  expect_answer(Worked {
    assays: "96000"
      + "_0.82_0.015_28.4_0.3_0.085_0.004"
      + "_2.87_0.3_27.1_0.4_2.95_0.07"
      + "_0.021_0.001_0.61_0.02_0.0068_0.0005",
    split: 0.025699123,
    misfit: 6.48828,
    recovery: "89.8%",
    furthest: "Iron in the feed, 2.218",
    adjusted: [
      0.8144962, 28.4565773, 0.0853813, 3.5354601, 27.0695969, 2.9147005, 0.0218669, 0.6010881,
      0.0065888,
    ],
  })
}

test "two fixed grades" {
  expect_answer(Worked {
    assays: "96000"
      + "_0.87_fixed_28.4_fixed_0.085_0.004"
      + "_3.62_0.08_27.1_0.4_2.95_0.07"
      + "_0.021_0.001_0.61_0.02_0.0068_0.0005",
    split: 0.027705876,
    misfit: 4.10625,
    recovery: "90.4%",
    furthest: "Molybdenum in the feed, 1.628",
    adjusted: [
      0.8700000, 28.4000000, 0.0855226, 3.6194819, 27.1003589, 2.9503857, 0.0226277, 0.5919611,
      0.0064043,
    ],
  })
}

test "a grade that stops at 0%" {
  expect_answer(Worked {
    assays: "50000"
      + "_0.9_0.01_30_0.2_0.1_0.005"
      + "_4_0.05_25_0.5_3.4_0.05"
      + "_0.01_0.0005_0.8_0.02_0.001_0.02",
    split: 0.024837177,
    misfit: 219.07106,
    recovery: "87.6%",
    furthest: "Molybdenum in the feed, 9.934",
    adjusted: [
      0.8613548, 30.3839352, 0.1094213, 3.9684408, 25.0783841, 3.4307753, 0.0149671, 0.6026094,
      0.0000000,
    ],
  })
}

test "most of the ore kept, and one metal sent to waste" {
  expect_answer(Worked {
    assays: "1200"
      + "_24_0.4_29_0.1_2.1_0.3"
      + "_26_0.2_28_0.6_14_0.5"
      + "_1.4_0.05_0.1_0.01_8.2_0.9",
    split: 0.826160514,
    misfit: 1.69167,
    recovery: "98.5%",
    furthest: "Copper in the feed, 0.764",
    adjusted: [
      24.3054928, 28.9842259, 2.0701275, 25.9408391, 28.4398877, 14.0642781, 1.4099920, 0.0996698,
      7.6372105,
    ],
  })
}

test "a concentrate of a few hundred parts per million" {
  expect_answer(Worked {
    assays: "800000"
      + "_0.112_0.002_41_1.5_0.1_0.001"
      + "_2.2_0.1_18_2_2.3_0.1"
      + "_0.0052_0.0002_9.5_0.4_0.002_0.0001",
    split: 0.000328577,
    misfit: 1.04117,
    recovery: "11.9%",
    furthest: "Copper in the feed, 0.549",
    adjusted: [
      0.1130978, 40.7970927, 0.0997256, 2.2525955, 17.9930873, 2.2474218, 0.0051529, 9.5618810,
      0.0020118,
    ],
  })
}

test "a grade that stops at 100%" {
  expect_answer(Worked {
    assays: "250" + "_1.5_fixed_3_1_1_0.02" + "_62_0.5_99_5_20_0.5" + "_0.3_0.01_0.5_0.01_0.1_0.01",
    split: 0.523698348,
    misfit: 1.76615,
    recovery: "68.3%",
    furthest: "Copper in the concentrate, -1.045",
    adjusted: [
      1.5000000, 1.9550938, 0.9996199, 61.9151233, 100.0000000, 20.0404269, 0.3063148, 0.4966929,
      0.0969922,
    ],
  })
}

test "each metal unsure of a different stream" {
  expect_answer(Worked {
    assays: "40000"
      + "_2_0.5_20_0.1_1_0.01"
      + "_10_0.05_12_3_8_0.05"
      + "_0.5_0.2_0.9_0.01_0.05_0.3",
    split: 0.137043298,
    misfit: 23.47396,
    recovery: "76.1%",
    furthest: "Iron in the concentrate, 3.442",
    adjusted: [
      3.6021418, 19.9912175, 0.9994470, 9.9790670, 22.3274301, 8.0180643, 0.3753506, 0.9000427,
      0.2920259,
    ],
  })
}
