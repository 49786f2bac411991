// Things about a sample that a mineralogist should look into, whether or not it balances.
import ./assay { Metal, Outlier, Percent, Sample, Stream }
import ./balance { Balance }

pub type Caution =
  | out_of_range(Metal, Outlier)
  // The three metals add up to more than the whole stream.
  | overfull(Stream)
  // The concentrate has less copper than the waste, so their labels may be swapped.
  | products_reversed

fn out_of_range(sample: Sample, metal: Metal) -> List<Caution> {
  side = sample.assay(metal).outlier() else return []
  [:out_of_range(metal, side)]
}

pub fn about(sample: Sample) -> List<Caution> {
  claim every metal: Metal {
    every side: Outlier {
      result.has(:out_of_range(metal, side)) == (sample.assay(metal).outlier() == some(side))
    }
  }

  var found =
    out_of_range(sample, :copper) + out_of_range(sample, :iron) + out_of_range(sample, :molybdenum)
  found += Stream.all
    .filter(stream => is_overfull(sample, stream))
    .map(stream => Caution.overfull(stream))
  if sample.copper.concentrate.grade < sample.copper.waste.grade { found.push(:products_reversed) }
  found
}

// The metals in a stream weigh more than it does. Pure metal has a grade of a billion steps.
spec fn is_impossible(balance: Balance, stream: Stream) -> Bool {
  metals = balance.flow(:copper).amount(stream)
    + balance.flow(:iron).amount(stream)
    + balance.flow(:molybdenum).amount(stream)
  metals > 1_000_000_000 * balance.split.parts(stream)
}

// The flags that go with an answer.
pub fn about_answer(balance: Balance) -> List<Caution> {
  claim every it in about(balance.sample) { result.has(it) }
  claim every stream: Stream {
    if is_impossible(balance, stream) { result.has(:overfull(stream)) }
  }

  about(balance.sample)
}

fn is_overfull(sample: Sample, stream: Stream) -> Bool {
  Metal.all.sum(metal => sample.assay(metal).reading(stream).grade.units) > Percent(100).units
}
