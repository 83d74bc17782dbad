// Stopping work, because its caller gave up, a recovery took over or its device was suspended.

part of reinit

// What may have to be stopped partway. A transfer has the number of the latest recovery before it.
internal type Work = job(Job) | transfer(Int)

// Calls `run`, while another task watches, and cancels its waits as soon as the work must stop.
fn cancel_if_stopped<R, E>(work: Work, run: fn() -> R fails E) -> R fails E {
  tasks.cancel_when(run, () => {
    _ = Traffic.job_changes().wait_until(() => Traffic.must_stop(work))

    // However that wait ended, `run` is now canceled or over.
    if work is :job(job) { Traffic.note_canceled(job) }
  })
}

// Says why a job has to stop, if it does.
fn interruption(job: Job) -> Interruption? {
  if Traffic.is_superseded(job.recovery) { return :superseded }
  if tasks.is_canceled() { :canceled } else { none }
}

// Refuses a caller that's already canceled or out of time. Any other goes straight on, to join
// the queue or pause the devices before another task can send anything.
fn fail_if_canceled<E: Owned>(take error: E) fails E {
  if not tasks.is_canceled() { return }

  // A refusal counts as a wait, as it does in std, so a loop that retries can't hog the core.
  // Unlike `let_others_run`, this usually returns at once, and needs none of the caller's time for
  // cleanups.
  _ = tasks.may_wait()
  fail error
}
