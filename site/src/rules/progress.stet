// The steps that she has ticked off. A tick counts in every group that has its step.
import json { Json }
import ./checklist { Checklist, Step }
import ./work { Job, Work }

// Each tick keeps the jobs that were planned then, since an approval doesn't cover later additions.
pub type Progress { ticks: Map<Step, List<Job>> = Map() }

pub Progress is Json

pub fn Progress.new() -> Progress { Progress {} }

pub fn Progress.is_done(self, step: Step, work: Work) -> Bool {
  @ticks.has(step) and @added_since(step, work).is_empty()
}

// The jobs that were planned after this step was ticked, and that it has to be done again for.
pub fn Progress.added_since(self, step: Step, work: Work) -> List<Job> {
  covered = @ticks.get(step) else return []
  work.jobs().filter(job => concerns(step, job) and not covered.has(job))
}

fn concerns(step: Step, job: Job) -> Bool {
  match step {
    :get_quotes => true
    :apply(program) | :get_approval(program) | :collect(program) => program.covers(job)
    :obtain(_) | :buy(_) => false
  }
}

pub fn Progress.blockers(self, step: Step, checklist: Checklist) -> List<Step> {
  checklist.steps.filter(
    other => step.waits_for(other, checklist.work) and not @is_done(other, checklist.work)
  )
}

// This does nothing while the step is still waiting for another.
pub fn Progress.tick(edit self, step: Step, checklist: Checklist) {
  // A purchase can't be ticked while an approval is outstanding.
  claim every other in checklist.steps {
    if step is :buy(_)
        and other is :get_approval(_)
        and not (old self).is_done(other, checklist.work) {
      identical(self, old self)
    }
  }

  if @blockers(step, checklist).is_empty() { @ticks[step] = checklist.work.jobs() }
}

pub fn Progress.untick(edit self, step: Step) { _ = @ticks.swap_remove(step) }
