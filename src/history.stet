// Turns jobs into entries for the record.
import ./journal { Build, Entry, Join }
import ./ledger { Id }
import ./planner { Outcome, Planner }
import ./survey { Photo, Survey }

// The entry for a running job that has just had this outcome.
pub fn entry_for(site: Survey, plan: Planner, id: Id, outcome: Outcome) -> Entry {
  setback = plan.verdict(id, outcome)
  match plan.record.running[id].work {
    :build(group) => :build(Build {
      id,
      setback,
      group: names(site, group),
      placed: if setback is none and outcome is :placed(photos) { names(site, photos) } else { [] },
    })
    :join(join) => :join(Join {
      id,
      setback,
      left: join.left,
      right: join.right,
      bridge: names(site, join.bridge),
    })
  }
}

fn names(site: Survey, photos: Set<Photo>) -> List<Text> {
  photos.keys().sorted().map(photo => copy site.name(photo))
}
