import graph
import random
import ./ledger { Job }
import ./policy { Policy }
import ./rehearsal { misbehave, no_retries, rehearse, usual }
import ./sites { RoughSite }

// The trench's two groups are 0..12 and 8..20.
fn only_link(policy: Policy, unplaceable: [Photo]) -> WeakLink {
  site = sites.trench(20)
  plan = rehearse(site, policy, 0, (_, job, given) => {
    if job.work is :join(_) { return :failed(:bad_fit) }
    :placed(given.filter(photo => not unplaceable.has(photo)))
  })

  [link] = find(site, plan, plan.fates(site)) else panic("there's one link")
  link
}

test "each weak link says what's in the way" {
  failure = FailedJoin { job: 3, setback: :bad_fit }
  expect only_link(no_retries, []) == WeakLink {
    models: (1, 2),
    shared: 4,
    near: 7,
    obstacle: :joins_failed(count: 1, last: failure),
  }

  expect only_link(Policy { ..no_retries, join_memory_per_photo: 50 }, []).obstacle == :too_large
  expect only_link(no_retries, [8, 9, 10])
    == WeakLink { models: (1, 2), shared: 1, near: 10, obstacle: :too_few_shared }
  expect only_link(no_retries, [8, 9, 10, 11]).obstacle == :only_through_left_out
}

test "links connect two models exactly if overlaps do" (rough: RoughSite, seed: u64) {
  site = rough.survey()
  var chance = random.new(seed)
  plan = rehearse(site, no_retries, seed, (_, _, given) => misbehave(edit chance, site, given))
  all_fates = plan.fates(site)
  found = find(site, plan, all_fates)
  expect found.all(link => link.obstacle != :not_reached)

  for photo, fate in all_fates {
    :placed(home) = fate else continue
    area = graph.reachable([Photo(photo)], at => site.overlaps_of(at).map(overlap => overlap.other))
    linked = graph.reachable([home], model => found.filter_map(link => {
      (a, b) = link.models
      if a == model { b } else if b == model { a } else { none }
    }))

    expect linked
      == Set.of(area.filter_map(at => if all_fates[at] is :placed(id) { id } else { none }))
  }
}

test "models that touch have a link, which tells what the tool did" (rough: RoughSite, seed: u64) {
  site = rough.survey()
  var chance = random.new(seed), failed = Map<Id, Job>()
  policy = Policy { ..usual, retries: u8(chance.below(4)) }
  plan = rehearse(site, policy, seed, (id, job, given) => {
    if job.work is :build(_) or chance.below(4) == 0 { return :placed(given) }
    failed[id] = job
    :failed(:bad_fit)
  })

  all_fates = plan.fates(site)
  found = find(site, plan, all_fates)
  for a, first in plan.ledger.pieces {
    for b, second in plan.ledger.pieces {
      if a >= b or not all_fates.has(:placed(a)) or not all_fates.has(:placed(b)) { continue }
      shared = first.photos.intersection(second.photos).size
      do_overlap = first.photos.any(photo => {
        all_fates[photo] == :placed(a)
          and site.overlaps_of(photo).any(overlap => all_fates[overlap.other] == :placed(b))
      })

      expect found.count(link => link.models == (a, b)) == Int(shared > 0 or do_overlap)
      link = found.first_where(link => link.models == (a, b)) else continue
      expect link.shared == shared and (first.photos.has(link.near) or second.photos.has(link.near))
      tries = failed.filter_map((id, job) => if job.takes(a) and job.takes(b) { id } else { none })
      match link.obstacle {
        :joins_failed(count, last) => {
          expect count >= tries.size and failed.has(last.job) and tries.all(id => id <= last.job)
        }
        else => {
          reason: Obstacle = if shared < policy.min_shared { :too_few_shared } else { :given_up }
          expect tries.is_empty() and link.obstacle == reason
        }
      }
    }
  }
}

test "pieces that have failed too often aren't tried together" {
  // Every photograph overlaps every other, so the six groups all borrow the same ones.
  var overlaps = List<(Int, Int, Int)>()
  for b in 0..52 {
    for a in 0..b {
      overlaps.push((a, b, if a < 4 { 999 } else { 1 }))
    }
  }

  site = sites.survey_of(List<Text>.filled(52, "I"), overlaps)
  plan = rehearse(site, no_retries, 0, (_, job, given) => {
    if job.work is :join(_) { :failed(:bad_fit) } else { :placed(given) }
  })

  found = find(site, plan, plan.fates(site))
  expect found.size == 15 and found.count(link => link.obstacle is :given_up) == 6
}

test "a failed join is a weak link, even if its photographs are listed under a third model" {
  // Twenty-four close-ups only overlap four wide shots, so all three groups borrow those.
  var overlaps = List<(Int, Int, Int)>()
  for b in 0..28 {
    for a in 0..min(b, 4) {
      overlaps.push((a, b, if b < 4 { 999 } else { 1 }))
    }
  }

  site = sites.survey_of(List<Text>.filled(28, "I"), overlaps)
  plan = rehearse(site, no_retries, 0, (_, job, given) => {
    if job.work is :join(_) { :failed(:bad_fit) } else { :placed(given) }
  })

  found = find(site, plan, plan.fates(site))
  expect plan.ledger.pieces.size == 3 and found.size == 3
  expect found.all(link => link.shared == 4 and link.obstacle is :joins_failed(1, _))
}
