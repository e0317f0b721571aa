// The state of the interface, and what the supervisor can do to it. This module knows nothing about
// the screen.
import ./geometry { Step }
import ./rehearsal { Job, Objection, Rehearsal }
import ./room { Refusal }

pub type Notice = quiet | news(Text) | warning(Text)

pub type App {
  pub readonly rehearsal: Rehearsal,
  pub readonly jobs: List<Job>,
  pub readonly notice: Notice = :quiet,
}

pub fn App.new(take rehearsal: Rehearsal) -> App { App { jobs: rehearsal.jobs(), rehearsal } }

pub fn App.now(self) -> Moment? { @jobs.first()?.time }

pub fn App.drive(edit self, step: Step) {
  @notice = :quiet
  @rehearsal.drive(step) catch refusal { @notice = :warning(refusal.message) }
}

// Picks a pallet up if the jack is empty, and otherwise puts its pallet down.
pub fn App.work_jack(edit self) {
  {
    if @rehearsal.load is none { @rehearsal.pick_up() } else { @rehearsal.put_down() }
  } catch e {
    @notice = :warning(match e {
      Refusal(refusal) => refusal.message
      Objection(objection) => objection.message
    })

    return
  }

  @notice = :quiet
  @jobs = @rehearsal.jobs()
}
