// Holds a printed report against the two records and the rules in NOTES.md.
import ./game { Quarter, Records }
import ./model { Model, comparable }
import ./printed { Printed, PrintedQuarter }
import ./version

pub data Audit { records: Records, max_slips: Int, shown: Printed }

pub fn Audit.check(self) {
  for index, quarter in @records.quarters { @check_explanations(quarter, @shown.quarters[index]) }
}

// Every smallest explanation is printed once, under the figures that it leads to, and no other is.
fn Audit.check_explanations(self, quarter: Quarter, section: PrintedQuarter) {
  ways = section.versions.flat_map(proposed => proposed.explanations)
  expected = Model { members: @records.roster.members, quarter }.smallest_explanations(@max_slips)
  expect comparable(ways) == comparable(expected)
  expect Set.of(ways.map(way => way.map(slip => "{slip}").sorted())).size == ways.size
  expect Set.of(section.versions.map(proposed => proposed.sheet)).size == section.versions.size
  for proposed in section.versions {
    expect not proposed.explanations.is_empty()
    for way in proposed.explanations {
      expect version.correct(@records.roster, quarter, way)?.sheet == proposed.sheet
    }
  }

  counts = section.summary.words().filter_map(word => word.to_int())
  match ways.first()?.size {
    none => expect section.summary.contains("takes more than") and counts == [@max_slips]
    some(0) => {}
    some(size) => expect counts == [size, ways.size, section.versions.size]
  }
}
