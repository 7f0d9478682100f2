// Runs one connection's simulations, while the connection goes on answering quick calls.
import cores
import tasks
import ./board { Board, Job }
import ./memory
import ./protocol
import ./refusal { Refusal }
import ./simulation { Plan, Progress, Report }

pub shared port Jobs = Board {
  submit,
  start_next,
  is_wanted,
  finish,
  cancel,
  has_reply,
  take_replies,
}

// Runs jobs as they're submitted. Canceling this task cancels them all.
pub fn work(changed: tasks.Notify) {
  tasks.workers(
    max_tasks: tasks.unlimited,  // The board limits them.
    () => changed.wait_for_item(() => Jobs.start_next()),
    job => {
      reply = protocol.success(job.request, run(job, changed)) catch reason {
        protocol.refusal(job.request, reason)
      }

      Jobs.finish(job.ticket, reply)
    },
  )
}

fn run(job: Job, changed: tasks.Notify) -> Report {
  _hold = memory.hold(:simulation)
  memory.check_room_for(:simulation)  // The tasks below take memory, even before the first turn.

  report = tasks.isolated(
    () => tasks.cancel_when(
      () => take_turns(job.plan),
      () => { _ = changed.wait_until(() => not Jobs.is_wanted(job.ticket)) },
    )
  ) catch tasks.StopReport(stop) {
    Log.line("a simulation was stopped: {stop}")
    fail Refusal.simulation_stopped
  }

  report else fail Refusal.canceled
}

// Returns none if it's canceled. Only so many computations run at once, so a simulation that was
// one long computation could keep later ones from ever starting.
fn take_turns(plan: Plan) -> Report? {
  var progress = Progress.new()
  while not plan.is_complete(progress) {
    memory.check_room_for(:simulation)
    progress = try cores.compute(() => plan.take_turn(progress))
  }

  plan.report(progress)
}
