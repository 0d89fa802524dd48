// The example that the page opens with. Its hospitals, prices and counts are made up.
import ../paste/cells { read_rows }
import ../paste/contents { merge_into, read_contents }
import ../paste/counts { match_columns, read_counts }
import ../rules/hospital { Hospital, YearlyPacks }
import ../rules/sides { Both }
import ../rules/study { Study }

const eastgate_contents: Str = embed "eastgate_contents.csv"
const eastgate_counts: Str = embed "eastgate_counts.csv"
const st_brendans_contents: Str = embed "st_brendans_contents.csv"
const st_brendans_counts: Str = embed "st_brendans_counts.csv"

// The two lists begin with their equivalents, in the same order. The towels and the drapes are left
// for the visitor to decide on.
const paired_products = 8

pub fn sample_study() -> Study {
  first = read_hospital("Eastgate", 24_000, eastgate_contents, eastgate_counts)
  second = read_hospital("St Brendan’s", 15_000, st_brendans_contents, st_brendans_counts)
  var study = Study { hospitals: Both { first, second } }
  for id in 1..=paired_products { study.pair(Both { first: id, second: id }) }
  study
}

// The page can make such a study again, so nothing is lost with it.
pub fn is_untouched(study: Study) -> Bool { study == Study.blank() or study == sample_study() }

fn read_hospital(name: Str, yearly_packs: YearlyPacks, contents: Str, counts: Str) -> Hospital {
  var hospital = Hospital(name, yearly_packs)
  merge_into(edit hospital, read_contents(contents).products)
  rows = read_rows(counts) catch _ { panic("the example's counts can be read") }
  hospital.opened = read_counts(rows[0], rows[1..], match_columns(rows[0].cells, hospital)).packs
  hospital
}

test "every row and column of the example is read" {
  hospitals = sample_study().hospitals
  expect (hospitals.first.opened.size, hospitals.second.opened.size) == (60, 40)
  expect (hospitals.first.opened + hospitals.second.opened).all(pack => pack.used.size == 11)
}

test "the example pairs its equivalents, and leaves the rest to the visitor" {
  expect sample_study().pairs.all.map(pair => (pair.products.first, pair.products.second))
    == [(1, 1), (2, 2), (3, 3), (4, 4), (5, 5), (6, 6), (7, 7), (8, 8)]
}
