// Why a place's first rows in a period are its checklist.
part of checklists

spec fn Index.entry_for(self, row: Row) -> Entry {
  Entry {
    species: SpeciesId(@species.ids.get(row.species) else 0),
    first_date: date_for(row.day),
    sighting: if @is_sensitive.get(row.species) == false { SightingId(row.origin) } else { none },
  }
}

spec fn Index.entries_for(self, rows: [Row]) -> List<Entry> { rows.map(row => @entry_for(row)) }

spec fn Index.row_of(self, sighting: Sighting) -> Row { @places.source.reports.row_of(sighting) }

// Of the rows that a place shows, those from one position up to another are a period's.
spec fn Index.is_period(
  self,
  span: Span,
  from: Int,
  to: Int,
  place: Place,
  period: Period,
) -> Bool {
  @places.source.is_shown_by(span, place, period)
    and firsts.is_period(span, from, to, day_for(period.first), day_for(period.last))
}

proof fn Index.row_is_true(self, sighting: Sighting, period: Period) {
  require @given().sightings.has(sighting)

  spec (row, entry) = (@row_of(sighting), @entry_for(@row_of(sighting)))

  claim row.species == @species.number(u32(sighting.species))
  claim entry.species == sighting.species and entry.first_date == sighting.date
  claim if @given().sensitive.has(sighting.species) {
    entry.sighting is none
  } else {
    entry.sighting == sighting.id
  }

  claim (period.first <= sighting.date <= period.last)
    == (day_for(period.first) <= row.day <= day_for(period.last))
}

// A sighting that counts has a row in the period, which has its day and no higher an id.
spec fn Index.row_for(
  self,
  span: Span,
  from: Int,
  to: Int,
  place: Place,
  period: Period,
  sighting: Sighting,
) -> Int {
  opaque

  require @is_period(span, from, to, place, period)
  require @given().sightings.has(sighting), @given().counts(sighting, place, period)
  claim from <= result < to and reports.covers(span.rows[result], @row_of(sighting))

  proof unfold @places.source.is_shown_by(span, place, period)
  proof @row_is_true(sighting, period)
  prove any at in from..to { reports.covers(span.rows[at], @row_of(sighting)) }
  prove every at in from..to { span.rows[from..to][at - from] == span.rows[at] }

  from + (span.rows[from..to].find_where(row => reports.covers(row, @row_of(sighting))) else 0)
}

// Each row in the period is that of a sighting that counts.
spec fn Index.sighting_for(
  self,
  span: Span,
  from: Int,
  to: Int,
  place: Place,
  period: Period,
  at: Int,
) -> Sighting {
  opaque

  require @is_period(span, from, to, place, period), from <= at < to
  claim @given().sightings.has(result) and @given().counts(result, place, period)
  claim @row_of(result) == span.rows[at]

  proof unfold @places.source.is_shown_by(span, place, period)

  sightings = @given().sightings
  prove day_for(period.first) <= span.rows[at].day <= day_for(period.last)
  prove any sighting in sightings {
    @given().counts(sighting, place, period) and @row_of(sighting) == span.rows[at]
  }

  found = sightings.find_where(
    sighting => @given().counts(sighting, place, period) and @row_of(sighting) == span.rows[at]
  )
  sighting = sightings[found else 0]
  proof @row_is_true(sighting, period)
  sighting
}

// A species' first row is that of its earliest sighting.
proof fn Index.first_is_earliest(
  self,
  span: Span,
  from: Int,
  to: Int,
  place: Place,
  period: Period,
  at: Int,
) {
  require @is_period(span, from, to, place, period),
    from <= at < to,
    firsts.is_first(span.rows, from, at)

  spec sighting = @sighting_for(span, from, to, place, period, at)

  claim @given().is_earliest(sighting, place, period)
  claim @given().is_entry(@entry_for(span.rows[at]), place, period)
  claim span.rows[at].species < @species.ids.size

  @row_is_true(sighting, period)
  unfold firsts.is_first(span.rows, from, at)
  prove every other in @given().sightings {
    if other.species == sighting.species and @given().counts(other, place, period) {
      sighting.date < other.date or (sighting.date == other.date and sighting.id <= other.id)
    }
  }
}

proof fn Index.firsts_in_order(
  self,
  span: Span,
  from: Int,
  to: Int,
  place: Place,
  period: Period,
  a: Int,
  b: Int,
) {
  require @is_period(span, from, to, place, period), from <= a < b < to
  require firsts.is_first(span.rows, from, a), firsts.is_first(span.rows, from, b)

  spec (first, second) = (@entry_for(span.rows[a]), @entry_for(span.rows[b]))

  claim first.species != second.species
  claim first.first_date < second.first_date
    or (first.first_date == second.first_date and first.species < second.species)

  (earlier, later) = (
    @sighting_for(span, from, to, place, period, a),
    @sighting_for(span, from, to, place, period, b),
  )
  @row_is_true(earlier, period)
  firsts.firsts_differ(span.rows, from, a, b)
}

proof fn Index.lists_period(self, span: Span, from: Int, to: Int, place: Place, period: Period) {
  require @is_period(span, from, to, place, period)

  spec (positions, found) = (firsts.firsts(span.rows, from, to), first_rows(span.rows, from, to))
  spec entries = @entries_for(found)

  claim @given().is_checklist(entries, place, period)
    and @given().is_discreet(entries, place, period)
  claim every row in found { row.species < @species.ids.size }

  prove every at, row in found {
    @given().is_entry(entries[at], place, period) and row.species < @species.ids.size
  } by {
    @first_is_earliest(span, from, to, place, period, positions[at])
  }

  prove every at, entry in entries {
    every earlier in 0..at {
      entries[earlier].species != entry.species
        and (entries[earlier].first_date < entry.first_date
          or (entries[earlier].first_date == entry.first_date
            and entries[earlier].species < entry.species))
    }
  } by {
    firsts.firsts_rise(span.rows, from, to, earlier, at)
    @firsts_in_order(span, from, to, place, period, positions[earlier], positions[at])
  }

  prove every sighting in @given().sightings {
    if @given().counts(sighting, place, period) { has_entry(entries, sighting.species) }
  } by {
    first = firsts.first_like(span.rows, from, @row_for(span, from, to, place, period, sighting))
    firsts.first_is_listed(span.rows, from, to, first)
  }
}

proof fn Index.finds_date(
  self,
  span: Span,
  from: Int,
  to: Int,
  place: Place,
  period: Period,
  species: SpeciesId,
  day: Day?,
) {
  require @is_period(span, from, to, place, period), 0 <= @species.number(u32(species))

  spec number = u32(@species.number(u32(species)))

  require firsts.is_first_day(day, span.rows, from, to, number)

  claim if day is some(first) {
    @given().is_first_date(date_for(first), species, place, period)
  } else {
    not @given().has_seen(species, place, period)
  }

  @lists_period(span, from, to, place, period)
}
