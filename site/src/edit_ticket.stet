// The form for editing a ticket of the player's own. Closing it stops the apprentice.
import unicode
import widgets/dialog
import ./intake
import ./progress/tickets
import ./rules/apprentice { Marks }
import ./rules/menu { Job }
import ./rules/rail { Refusal }
import ./rules/slip { Amendment, Slip }
import ./shop
import ./slip_form { Field, Kind, Refused, grams_in }

pub view EditTicket(job: Job, on.close) {
  var opened = Slip.of(job)
  var title = job.title
  var margin = "{@opened.margin}"
  var was_sent = false
  var pending: Amendment? = none
  var is_waiting = false
  var refusal: Refusal? = none

  fn amendment() -> Amendment? {
    if not (Kind.title.accepts(@title) and Kind.margin.accepts(@margin)) { return none }
    Amendment {
      title: if @title == @opened.title { none } else { unicode.trim(@title) },
      margin: if grams_in(@margin) == @opened.margin { none } else { grams_in(@margin) },
    }
  }

  fn send() {
    @refusal = none
    @was_sent = true
    @pending = amendment()
    await slip_form.focus_first_mistake()
  }

  // Nothing is saved until the apprentice has tried a new margin.
  fn carry_out(take wanted: Amendment) {
    var marks: Marks? = none
    if tickets.slip_to_try(job, wanted) is some(amended) {
      @is_waiting = true
      marks = await intake.try_out(amended)
    }

    shop.amend(job, wanted, marks)
  }

  task save {
    restart on @pending

    wanted = @pending else return
    await carry_out(wanted) catch Refusal(why) {
      @refusal = why
      @pending = none
      @is_waiting = false
      return
    }

    await on.close()
  }

  <dialog.Dialog class="editing" aria-label="Edit the ticket" on.close={on.close()}>
    <h2>"Edit the ticket"</h2>
    <p class="muted">
      "A title of 1 to 30 characters, and a margin of 2 to 10 g. A new margin brings new lengths to "
      "beat, and only the layouts that fit it earn stars."
    </p>
    <form on.submit={await send()}>
      <fieldset disabled={@is_waiting}>
        <Field label="Title" id="title" kind={:title} was_sent={@was_sent} typed={edit @title}/>
        <Field label="Margin" id="margin" kind={:margin} was_sent={@was_sent} typed={edit @margin}/>
      </fieldset>
      if @is_waiting { <intake.Waiting/> }
      if @refusal is some(why) { <Refused why={why}/> }
      <footer>
        <button type="button" on.click={on.close()}>"Cancel"</button>
        <button class="primary">"Save"</button>
      </footer>
    </form>
  </dialog.Dialog>
}
