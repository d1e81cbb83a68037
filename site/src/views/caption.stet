// The running commentary on the engine, and the count of its flags.
import ../rules/commentary { Comment, comment_on, tally_of }
import ../workshop
import ./dial { work_of }

// From this speed up, the stages pass too quickly to read about.
const blurring_speed = 4

live is_blurred = workshop.crank.motion == :running and workshop.speed >= blurring_speed
live is_working = not workshop.is_resting and not @is_blurred

live comment = if @is_working {
  comment_on(workshop.beat, workshop.columns, workshop.settings.decimals)
} else if @is_blurred {
  Comment { title: "Running", detail: "Slow the motor or pause it to follow the carries." }
} else if workshop.crank.can_go(:forward) {
  Comment {
    title: "Ready",
    detail: "Drag the crank clockwise. One turn prints one row, and turning back undoes it.",
  }
} else {
  Comment {
    title: "Finished",
    detail: "That’s the end of the paper. Turn back, or try another polynomial.",
  }
}

pub view Caption() {
  tally = tally_of(workshop.columns)

  <div class="caption {if @is_working { work_of(workshop.beat.stage) } else { "idle" }}">
    <p class="comment"><b>{@comment.title}</b> " {@comment.detail}"</p>
    <p class="tally">
      <b>{tally.raised.with_commas()}</b> if tally.raised == 1 {
        " flag raised = "
      } else {
        " flags raised = "
      }
      <b>{tally.carried.with_commas()}</b> " carried + "
      <b>"{tally.up}"</b> " still up"
    </p>
  </div>
}
