// Shows how he's weighing his jobs, so that the keeper can see why he swims where he does.
import ../jobs { Job, pull_of }
import ../keeper

pub view Mind() {
  live errands = keeper.tank.errands()
  live chosen = keeper.tank.next_errand().job

  <section class="mind">
    <h2>"On his mind" <small>"urgency less distance"</small></h2>
    <ul>
      for job in Job.all {
        <li aria-current={job == @chosen}>
          {job.label}
          <span style.width="{pull_of(job, keeper.tank.father, @errands)}%"></span>
        </li>
      }
    </ul>
  </section>
}
