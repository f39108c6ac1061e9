// Collects visits for a rota. A day needs no more once it has two sites, so a busy place's millions
// come down to two for each day before they're sorted.
import ./days { Day }
import ./rota { Visit }

// What's been kept for the latest day that used a slot.
type Slot = unused | one_site(Visit) | two_sites(Day)

// Days share the slots, so that a place with few visits needn't clear one for each day in the
// index. A day that loses its slot only keeps more visits than it needs.
pub type Diary { pub readonly visits: List<Visit>, slots: List<Slot> }
  claim every slot in @slots { slot.is_true_of(@visits) }

spec fn Slot.is_true_of(self, visits: [Visit]) -> Bool {
  match self {
    :unused => true
    :one_site(visit) => visits.has(visit)
    :two_sites(day) => has_two_sites(visits, day)
  }
}

spec fn has_two_sites(visits: [Visit], day: Day) -> Bool {
  any a in visits {
    any b in visits { a.day == day and b.day == day and a.site != b.site }
  }
}

// A visit was kept, or else it wouldn't change what a rota says.
pub spec fn accounts_for(visits: [Visit], visit: Visit) -> Bool {
  visits.has(visit) or has_two_sites(visits, visit.day)
}

// Makes a diary with slots for at least this many days.
pub fn Diary.new(days: Size) -> Diary {
  claim result.visits.size == 0

  Diary { visits: [], slots: List.filled(1 << u64(days).bit_width(), Slot.unused) }
}

pub inline fn Diary.add(edit self, visit: Visit) {
  claim @visits == old @visits or @visits == old @visits + [visit]
  claim accounts_for(@visits, visit)

  at = Int(visit.day) & (@slots.size - 1)
  slot: Slot = match @slots[at] {
    :two_sites(day) if day == visit.day => return
    :one_site(kept) if kept == visit => return
    :one_site(kept) if kept.day == visit.day => :two_sites(visit.day)
    else => :one_site(visit)
  }

  @visits.push(visit)
  @slots[at] = slot
}
