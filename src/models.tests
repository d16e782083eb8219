import ./journal { Build, Join }
import ./lineage { Unlisted }
import ./sites

fn build(id: Id, photos: [Int]) -> Entry {
  names = photos.map(photo => "p{photo}")
  :build(Build { id, setback: none, group: names, placed: names })
}

fn join(id: Id, left: Id, right: Id, cleans: Bool = false) -> Entry {
  removed: (Id, Id)? = if cleans { (left, right) } else { none }
  :join(Join { id, setback: none, left, right, bridge: [], removed })
}

// Models 1 and 2 were joined into 4, and that and 3 into 5. The joins in `cleaning` removed their
// pieces.
fn judge_tree(stages: [Text], changed: [Id] = [], cleaning: [Id] = []) -> Judgment {
  entries = [
    build(1, [0, 1]),
    build(2, [1, 2]),
    build(3, [2, 3]),
    join(4, 1, 2, cleaning.has(4)),
    join(5, 4, 3, cleaning.has(5)),
  ]
  lists: List<List<Photo>> = [[1, 0], [1, 2], [2, 3], [0, 1, 2], [0, 1, 2, 3]]
  judge(
    sites.survey_of(stages, []),
    entries,
    id => Set.of(lists[id - 1][Int(changed.has(id))..]),
    (_, _) => panic("these entries record no files, like those of an older version"),
  )
}

fn pieces(judged: Judgment) -> List<Id> { judged.pieces.keys().sorted() }

test "renaming a whole stage loses nothing" {
  judged = judge_tree(["upper", "upper", "upper", "upper"])
  expect pieces(judged) == [5] and judged.pieces[5].stage == "upper" and judged.set_aside.is_empty()
}

test "a wrong stage costs only the models with that photograph" {
  judged = judge_tree(["I", "I", "I", "II"])
  expect pieces(judged) == [4] and judged.set_aside.keys() == [5, 3]
  expect judged.lost.keys() == [5, 3]
  expect judged.set_aside[3] == :two_stages(2, 3)
  expect pieces(judge_tree(["", "I", "I", "I"])) == [2, 3]
  expect pieces(judge_tree(["", "", "", ""])).is_empty()
}

test "a model whose list has changed is set aside, silently if it's inside a sound one" {
  stages: List<Text> = ["I", "I", "I", "I"]
  judged = judge_tree(stages, [1, 4])
  expect pieces(judged) == [5] and judged.lost.is_empty() and judged.set_aside.keys() == [4, 1]
  apart = judge_tree(stages, [1, 5])
  expect pieces(apart) == [3, 4]
  expect apart.lost.keys() == [5] and apart.set_aside[5] == :list_changed
}

test "a survey that lacks a model's photograph is refused" {
  expect judge_tree(["I", "I", "II"]) fails Unlisted { name: "p3", job: 3 }
}

test "a build that was removed still counts while it's inside a sound model" {
  judged = judge_tree(["I", "I", "I", "I"], changed: [1, 2, 3, 4], cleaning: [4, 5])
  expect pieces(judged) == [5] and judged.set_aside.is_empty()
}

test "a model whose removal was recorded is never used, even if its list is still there" {
  corrected: List<Text> = ["I", "I", "I", "II"]
  judged = judge_tree(corrected, cleaning: [4, 5])
  expect pieces(judged).is_empty() and judged.lost.keys() == [5, 4, 3, 2, 1]
  expect judged.set_aside.keys().filter(id => judged.must_keep(id)) == [5]
  expect judged.set_aside[4] == :removed and judged.set_aside[5] == :two_stages(2, 3)
  expect pieces(judge_tree(corrected, cleaning: [5])) == [1, 2]
}
