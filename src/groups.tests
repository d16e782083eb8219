import ./sites { RoughSite }

fn sorted_groups(site: Survey, group_size: Size, anchor_size: Size) -> List<List<Photo>> {
  divide(site, group_size, anchor_size).map(group => group.keys().sorted())
}

test "a trench is cut into stretches that overlap" {
  expect sorted_groups(sites.trench(13), 6, 2)
    == [[0, 1, 2, 3, 4, 5], [4, 5, 6, 7, 8, 9], [8, 9, 10, 11, 12]]
}

test "close-ups that only overlap one wide shot still fill their groups" {
  site = sites.survey_of(List<Text>.filled(101, "I"), List.filled_by(100, i => (0, i + 1, 50)))
  expect divide(site, 12, 2).size == 10
}

test "groups are small, keep to one stage and miss nothing that overlaps" (rough: RoughSite) {
  site = rough.survey()
  groups = sorted_groups(site, 8, 4)
  for group in groups {
    expect 2 <= group.size <= 8
    expect group.all(photo => site.stages[photo] == site.stages[group[0]])
  }

  for photo in 0..site.size() {
    expect groups.any(group => group.has(photo)) == not site.overlaps_of(photo).is_empty()
  }
}

test "a group that touches earlier ones shares an anchor with one of them" (rough: RoughSite) {
  site = rough.survey()
  groups = divide(site, 8, 4)
  for at, group in groups {
    touches = groups[..at].any(earlier => {
      group.any(photo => site.overlaps_of(photo).any(overlap => earlier.has(overlap.other)))
    })

    expect touches == groups[..at].any(earlier => earlier.intersection(group).size >= 4)
  }
}

fn stretch(from: Photo, to: Photo) -> Set<Photo> {
  Set.of(List<Photo>.filled_by(to - from, step => from + step))
}

test "new photographs get full groups, which spread from the model beside them" {
  site = sites.trench(20)
  expect divide(site, 6, 2, [stretch(0, 10)]) == [stretch(8, 14), stretch(12, 18), stretch(16, 20)]
  expect divide(site, 6, 2, [stretch(10, 20)]) == [stretch(6, 12), stretch(2, 8), stretch(0, 4)]
}

test "new photographs between two models borrow from both, if there's room" {
  expect divide(sites.trench(20), 8, 2, [stretch(0, 9), stretch(11, 20)]) == [stretch(7, 13)]
}

test "photographs that were left out are only taken by a new one that has no others" {
  expect divide(sites.trench(6), 6, 2, [], stretch(0, 4)) == [stretch(4, 6)]
  expect divide(sites.trench(5), 6, 2, [], stretch(0, 4)) == [stretch(2, 5)]
}

test "part of a site can be divided by itself" {
  expect divide_only(sites.trench(20), 6, 2, stretch(5, 15)) == [stretch(5, 11), stretch(9, 15)]
}
