import ./examples { Example }
import ./samples { ordinary }

test "a full sheet reads as its sample" { expect Example.ordinary.sheet().sample() == ordinary }

test "a fixed grade needs no uncertainty" {
  var typed = Example.ordinary.sheet()
  typed.iron.waste.uncertainty = "?"
  expect typed.unfinished() == [Field.uncertainty(:iron, :waste)]
  typed.iron.waste.is_fixed = true
  expect typed.sample()?.iron.waste == some(Reading { grade: 2.95, uncertainty: none })
}

test "an empty sheet has nineteen fields to fill" { expect Sheet {}.unfinished().size == 19 }

test "there's a sample just when no field is unfinished" (example: Example, field: Field) {
  var typed = example.sheet()
  typed.text(field) = each("", "0", "1", "101", "x")
  expect (typed.sample() is not none) == typed.unfinished().is_empty()
}

test "a flag needs only its own metal's three grades" (metal: Metal) {
  var typed = Sheet {}
  typed.entry(metal, :concentrate) = Entry { grade: "27", uncertainty: "?" }
  typed.entry(metal, :waste).grade = "3"
  for (feed, wanted) in [
    ("27,00001", some(Outlier.richer)),
    ("27", none),
    ("3", none),
    ("2.99999", some(Outlier.leaner)),
    ("", none),
    ("101", none),
  ] {
    typed.entry(metal, :feed).grade = feed
    for other in Metal.all {
      expect typed.outlier(other) == (if other == metal { wanted } else { none })
    }
  }
}

test "a set-aside grade's fields can hold anything" (metal: Metal, stream: Stream) {
  var typed = Example.ordinary.sheet()
  text = each("", "n/a", "101", "0", "5")
  typed.entry(metal, stream) = Entry { grade: text, uncertainty: text, is_set_aside: true }
  expect typed.unfinished() == []
  expect typed.sample() == samples.with_aside(ordinary, 1 << (3 * Int(metal) + Int(stream)))
}

test "a fixed grade can't be set aside, nor a set-aside grade fixed" {
  var fixed = Entry { is_fixed: true }, aside = Entry { is_set_aside: true }
  fixed.set_aside(true)
  aside.fix(true)
  expect fixed == Entry { is_fixed: true } and aside == Entry { is_set_aside: true }
}
