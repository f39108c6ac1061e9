// The rule for new birds, which every comparison of periods or seasons uses.
import ./rows { Row }
import ./species { SpeciesSet }

// The list that new birds are compared with. `is_sensitive` has an item for each species' number.
pub data Baseline { listed: SpeciesSet, probes: Int, shows_sensitive: Bool, is_sensitive: [Bool] }

pub spec fn Baseline.shows_absent(self, species: u32) -> Bool {
  not @listed.holds(species) and (@shows_sensitive or @is_sensitive.get(species) == false)
}

// Whether a species from the first list is new. If the baseline withholds sensitive species, any of
// them may have been there, so none is.
pub inline fn Baseline.is_new(self, species: u32) -> Bool {
  claim result == @shows_absent(species)

  (@shows_sensitive or not @is_sensitive[species]) and not @listed.has(species)
}

// The rows whose species are new.
pub spec fn Baseline.new_among(self, rows: [Row]) -> List<Row> {
  rows.filter(row => @shows_absent(row.species))
}

pub fn Baseline.new_rows(self, rows: [Row]) -> List<Row> {
  claim result == @new_among(rows)

  rows.filter(row => @is_new(row.species))
}
