import ./assay { Grade, Reading, Uncertainty }
import ./balance { reconcile }
import ./samples {
  in_full, all_fixed, all_loose, assay_of, balanced, fixed, likely_sample, loose, ordinary,
  sample_of,
}
import ./suspects

fn has_chance(sample: Sample, expected: F64) -> Bool {
  chance(balanced(sample)) is some(found) and found.is_near(expected, 1e-4)
}

test "three free metals make two checks" { expect has_chance(ordinary, 0.4726) }

// The fixed metals decide on a tenth, where this feed should be 3 and has an uncertainty of 1.
fn off_by(feed: Grade) -> Sample {
  decided = all_fixed(3, 21, 1)
  sample_of(decided, decided, assay_of(loose(feed, 1), fixed(21), fixed(1)))
}

test "one free metal makes one check, which follows the normal curve" {
  expect has_chance(off_by(4.96), 0.05)
  expect judge(balanced(off_by(4.95))) == :agree and judge(balanced(off_by(4.97))) == :strained
  expect judge(balanced(off_by(5.57))) == :strained and judge(balanced(off_by(5.58))) == :disagree
}

test "a fixed metal that decides the split leaves both other checks" {
  expect has_chance(Sample { ..off_by(5), iron: in_full(all_loose(3, 21, 1)) }, (-2.0).exp())
}

test "with no check to spare there's no verdict" {
  (decided, absent) = (all_fixed(3, 21, 1), all_fixed(0, 0, 0))
  expect judge(balanced(sample_of(decided, decided, decided))) == :unchecked
  expect judge(balanced(sample_of(all_loose(3, 21, 1), absent, absent))) == :unchecked
}

test "a metal that's left out is one check fewer" {
  expect has_chance(ordinary.without(:molybdenum), 0.6860)
  expect judge(balanced(ordinary.without(:molybdenum).without(:iron))) == :unchecked
}

// The verdict, its odds, Leave one metal out and the suspects.
fn judgments(sample: Sample) -> (Verdict?, F64?, List<suspects.Trial>, List<suspects.Suspect>) {
  (whole, tried) = (reconcile(sample), suspects.trials(sample))
  named = suspects.find(sample, whole, tried)
  :balanced(found) = whole else return (none, none, tried, named)
  (judge(found), chance(found), tried, named)
}

test "three zeros are judged as if they were fixed, whatever their uncertainties" (
  seed: u64,
  metal: Metal,
  sizes: [Uncertainty?; 3],
) {
  set_time_limit(120s)
  zeros = sizes.map(size => Reading { grade: 0, uncertainty: size })
  var entered = likely_sample(seed), held = likely_sample(seed)
  entered.readings(metal) = in_full(assay_of(zeros[0], zeros[1], zeros[2]))
  held.readings(metal) = in_full(all_fixed(0, 0, 0))
  expect judgments(entered) == judgments(held)
}
