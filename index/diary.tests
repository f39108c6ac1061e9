test "a day keeps its first two sites, once each" {
  var diary = Diary.new(10)
  for site in [u32(5), 5, 6, 5, 7] {
    for day in [Day(1), 2] { diary.add(Visit { day, site }) }
  }

  expect diary.visits.map(visit => (visit.day, visit.site)) == [(1, 5), (2, 5), (1, 6), (2, 6)]
}

test "days that share a slot lose no site that they need" (added: List<(u8, u8)>) {
  visits = added.map(((day, site)) => Visit { day: Day(day % 8), site: site % 3 })
  var diary = Diary.new(each(0, 1, 3, 8))
  for visit in visits { diary.add(visit) }

  expect diary.visits.all(kept => visits.has(kept))
  for visit in visits {
    sites = Set.of(diary.visits.filter(kept => kept.day == visit.day).map(kept => kept.site))
    expect sites.has(visit.site) or sites.size >= 2
  }
}
