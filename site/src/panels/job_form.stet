// The dialog that changes a job. Nothing changes until it's saved, so a choice that would be
// refused doesn't stand in the way of the next.
import widgets/dialog
import ../double_clicks
import ../plan_state
import ../rules/clock
import ../rules/closure { Hours, Shift, Slot, most_hours, slot_count, slot_length }
import ../rules/job { Crew, Job, crew_count }
import ../words

pub view JobDialog(position: Int, job: Job, on.close) {
  var crew: Crew = job.crew
  var hours: Hours = job.hours
  var shift = job.shift
  var pin: Slot? = job.pin
  var problem = ""

  live changed = Job { ..job, crew: @crew, hours: @hours, shift: @shift, pin: @pin }

  fn save() {
    plan_state.change(position, @changed) catch e {
      @problem = "Nothing was changed. {e.reason}"
      return
    }

    on.close()
  }

  <dialog.Dialog aria-label="Change job {position + 1}" on.close={on.close()}>
    <h2>"Change job {position + 1}"</h2>
    <form
      on.submit={
        double_clicks.ignore_rest()
        save()
      }
      on.input={@problem = ""}
    >
      <label>
        "Crew"
        <select value={edit @crew}>
          for choice in 1..=crew_count { <option value="{choice}">"Crew {choice}"</option> }
        </select>
      </label>
      <label>
        "Length"
        <select value={edit @hours}>
          for choice in 1..=most_hours {
            <option value="{choice}">{words.hour_count(choice)}</option>
          }
        </select>
      </label>
      <label>
        "Shift"
        <select value={edit @shift}>
          for choice in Shift.all { <option value={choice.name}>{choice.title}</option> }
        </select>
      </label>
      <label>
        "Start"
        <select value={edit @pin}>
          <option value="">"Free: the plan chooses"</option>
          for slot in List.filled_by(slot_count, step => @shift.slot_after(step)) {
            <option value="{slot}">"{clock.text(slot * slot_length)}, pinned"</option>
          }
        </select>
      </label>
      if @problem != "" { <p class="alert danger" role="alert">{@problem}</p> }
      <footer>
        <button type="button" on.click={on.close()}>"Cancel"</button>
        <button class="primary">"Save"</button>
      </footer>
    </form>
  </dialog.Dialog>
}
