// What holds of a page while it's being built, and a lemma about a finished one.

part of page

// Each half that has a group yet has the seats of the group that was split, and an odd one has
// `seat` too.
spec fn Page.has_halves(self, halves: [u16?], before: Page, seat: Size) -> Bool {
  every half in 0..halves.size {
    if halves[half] is some(row) {
      row < @groups.size and every other: Size {
        @groups.holds(row, other)
          == (before.groups.holds(half / 2, other) or (half % 2 == 1 and other == seat))
      }
    }
  }
}

spec fn Page.is_indexed_by(self, groups_by_seats: Map<List<u64>, u16>) -> Bool {
  every key, row in groups_by_seats {
    row < @groups.size and every seat: Size { @groups.holds(row, seat) == is_in(seat, key) }
  }
}

spec fn Page.has_groups_of(self, before: Page, new_groups: [u16?]) -> Bool {
  every group in 0..new_groups.size {
    renumbered(new_groups, group) < @groups.size and every seat: Size {
      @groups.holds(renumbered(new_groups, group), seat) == before.groups.holds(group, seat)
    }
  }
}

// Each group's first chunk is one that will be in it.
spec fn Page.starts_groups_from(self, before: Page, new_groups: [u16?]) -> Bool {
  every group, first in @first_of_group { renumbered(new_groups, before.group_at(first)) == group }
}

spec fn renumbered(new_groups: [u16?], group: Int) -> Int {
  if 0 <= group < new_groups.size and new_groups[group] is some(row) { row } else { -1 }
}

spec fn Page.ends_by(self, end: Int) -> Bool {
  every run in @runs { run.end <= end }
}

// A seat is in some group just if it wants some chunk.
internal proof fn groups_are_wanted(page: Page) {
  require page.is_valid()
  claim every group in 0..page.groups.size { page.groups.is_exact(group) }
  claim every chunk: Size { page.group_at(chunk) < page.groups.size }
  claim every seat: Size {
    page.groups.holds_in(0, page.groups.size, seat) == any chunk: Size { page.wants(seat, chunk) }
  }
}
