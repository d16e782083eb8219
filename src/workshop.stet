// Carries out a planner's jobs side by side. One task owns the planner, and hears from the workers.
import printf
import queue
import system
import tasks
import ./cleaning
import ./history
import ./journal { Entry, File, Journal }
import ./ledger { Id, Job }
import ./planner { Outcome, Planner }
import ./survey { Survey }
import ./tool { Tool }

// Works until the planner has nothing left. A failure stops the jobs that are running. If
// `cleans` is set, the pieces of each join that succeeds are removed.
pub fn work(edit plan: Planner, site: Survey, modeler: Tool, edit record: Journal, cleans: Bool) {
  proved require identical(site, plan.site)
  claim identical(plan.site, old plan.site) and plan.policy == old plan.policy

  // A model is only removed if `cleans` is set, and once the record says that it may be gone.
  claim before cleaning.remove_model(out, id) {
    cleans
      and out == modeler.out
      and any Journal.add(_, entry) returned _ { entry.removals().has(id) }
  }

  claim every cleaning.remove_model(_, id) returned _ { plan.ledger.is_gone(id) }

  // Each worker is a task, and more of them than there are photographs would be idle.
  workers = Size(min(plan.policy.max_jobs, site.size()))
  room = Size(plan.policy.max_jobs)
  queue.Queue<(Id, Job)>.new(room).with_handle(orders => {
    queue.Queue<(Id, Outcome, List<File>)>.new(room).with_handle(results => {
      _ = tasks.all(
        () => {
          direct(
            edit plan,
            site,
            edit record,
            modeler.out,
            cleans,
            order => queue.put(orders, order),
            () => queue.pop(results),
          )
          queue.close(orders)
        },
        () => tasks.each_index(workers, _ => {
          while queue.pop(orders) is :ok((id, job)) {
            (outcome, files) = modeler.run(site, id, job)
            _ = queue.put(results, (id, outcome, files))
          }
        }),
      )
    })
  })
}

// Returns early if the task is canceled.
fn direct(
  edit plan: Planner,
  site: Survey,
  edit record: Journal,
  out: Path,
  cleans: Bool,
  hand_out: fn(take (Id, Job)) -> Bool,
  next_result: fn() -> tasks.Next<(Id, Outcome, List<File>)>,
) {
  proved require identical(site, plan.site)
  claim identical(plan.site, old plan.site) and plan.policy == old plan.policy

  // A job ends, and can then be logged, reported or built on, only once it's in the record.
  claim before Planner.finish(_, id, outcome) {
    last Journal.add(_, entry) returned _
      and last history.entry_for(_, _, ended, how, _, _) returned made
      and made == entry
      and ended == id
      and identical(how, outcome)
  }

  claim every cleaning.remove_model(_, id) returned _ { plan.ledger.is_gone(id) }

  keep(edit record, :began)

  // Each pass leaves less work than the one before, so the loop ends. `claim terminates` can't say
  // that here, since the waits have no limit.
  spec var earlier = (plan.work_left().0 + 1, 0, 0, 0, 0)
  loop {
    invariant every cleaning.remove_model(_, id) returned _ { plan.ledger.is_gone(id) }

    must_hold(proof_only(plan.work_left() < earlier))
    spec earlier = plan.work_left()

    if plan.start_next(site) is some((id, job)) {
      allowance = system.unquoted_line(printf.format_size(job.memory, :binary))
      Log.line("job {id}: {describe(job)}, with {allowance}")
      if not hand_out((id, job)) { return }
      continue
    }

    if plan.is_finished {
      return keep(edit record, :finished(pieces: plan.pieces_and_spares()))
    }

    must_hold(proof_only(not plan.ledger.running.is_empty()))  // So a result will come.
    :ok((id, outcome, files)) = next_result() else return
    ending = history.entry_for(site, plan, id, outcome, files, cleans)
    keep(edit record, ending)
    if plan.finish(id, outcome) is some(setback) {
      Log.line("job {id}: {system.unquoted_line(setback.description)}")
    } else {
      Log.line("job {id}: placed {plan.ledger.pieces[id].photos.size} photographs")
    }

    as_cleanup(() => cleaning.carry_out(out, ending))
  }
}

// A signal doesn't cut this short, as the entry may stand for days of work.
fn keep(edit record: Journal, entry: Entry) { tasks.uncanceled(forever, () => record.add(entry)) }

// Does nothing, but its caller has to prove the fact.
fn must_hold(fact: ProofOnly<Bool>) {
  proved require fact
}

fn describe(job: Job) -> LogLine {
  match job.work {
    :build(group) => "building {group.size} photographs of stage {job.stage}"
    :join(join) => "joining pieces {join.left} and {join.right}"
  }
}
