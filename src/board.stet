// One connection's simulations that haven't been answered. A simulation is answered by whichever
// call takes it off the board, `cancel` or `take_replies`, so it can't be answered twice.

// Tasks share a Board, so a panic here would end the whole server.
must only panic explicitly

import tasks
import ./protocol { RequestId }
import ./refusal { Refusal }
import ./simulation { Plan }

pub const max_simulations = 8

// A client may use a request's id again as soon as it has canceled it, while the old simulation is
// still winding down. The ticket tells the two apart.
pub data Job { request: RequestId, ticket: Int, plan: Plan }

type Stage = waiting | running | finished(reply: Text)
type Entry { job: Job, stage: Stage }

// `changed` is woken whenever there's a job to start, a job to stop or a reply to send.
pub type Board { changed: tasks.Notify, entries: List<Entry> = [], last_ticket: Int = 0 }
  claim @entries.size <= max_simulations
  claim every i, first in @entries {
    every j, second in @entries { i == j or first.job.request != second.job.request }
  }
  // No ticket is used twice.
  claim every entry in @entries { entry.job.ticket <= @last_ticket }
  claim every i, first in @entries {
    every j, second in @entries { i == j or first.job.ticket != second.job.ticket }
  }

fn Board.has_request(self, request: RequestId) -> Bool {
  @entries.any(entry => entry.job.request == request)
}

pub fn Board.new(changed: tasks.Notify) -> Board { Board { changed } }

pub fn Board.submit(edit self, request: RequestId, take plan: Plan) -> Refusal? {
  if @has_request(request) { return :id_in_use }
  if @entries.size >= max_simulations { return :too_many_simulations }

  @last_ticket += 1
  @entries.push(Entry { job: Job { request, ticket: @last_ticket, plan }, stage: :waiting })
  @changed.wake_all()
  none
}

pub fn Board.start_next(edit self) -> Job? {
  edit entry = @entries.first_where(each => each.stage is :waiting) else return none
  entry.stage = :running
  entry.job
}

pub fn Board.is_wanted(self, ticket: Int) -> Bool {
  @entries.any(entry => entry.job.ticket == ticket)
}

// The reply is dropped if the job has been canceled.
pub fn Board.finish(edit self, ticket: Int, take reply: Text) {
  claim if not old @is_wanted(ticket) { identical(@entries, old @entries) }
  claim every entry in @entries {
    entry.job.ticket != ticket or entry.stage == :finished(old reply)
  }

  edit entry = @entries.first_where(each => each.job.ticket == ticket) else return
  entry.stage = :finished(reply)
  @changed.wake_all()
}

// Returns false if no simulation with this id is waiting for its answer.
pub fn Board.cancel(edit self, request: RequestId) -> Bool {
  // **Canceling.** Nothing of a canceled request is left to be answered later.
  claim result == old @has_request(request) and not @has_request(request)

  // Its job is no longer wanted, and every other job still is.
  claim every entry in old @entries {
    @is_wanted(entry.job.ticket) == (entry.job.request != request)
  }

  at = @entries.find_where(entry => entry.job.request == request) else return false
  _ = @entries.remove(at)
  @changed.wake_all()
  true
}

pub fn Board.has_reply(self) -> Bool { @entries.any(entry => entry.stage is :finished(_)) }

pub fn Board.take_replies(edit self) -> List<Text> {
  // **Answering once.** There's one reply for each finished job, and just those leave the board.
  claim result.size == (old @entries).count(entry => entry.stage is :finished(_))
  claim every entry in old @entries {
    @has_request(entry.job.request) == (entry.stage is not :finished(_))
  }

  replies = @entries.filter_map(entry => entry.reply())
  @entries.retain(entry => entry.stage is not :finished(_))
  replies
}

fn Entry.reply(self) -> Text? {
  if @stage is :finished(reply) { reply } else { none }
}
