// The form for editing a ticket of the player's own. Closing it forgets what was typed.
import unicode
import widgets/dialog
import ./rules/menu { Job }
import ./rules/rail { Refusal }
import ./rules/slip { Amendment, Slip }
import ./shop
import ./slip_form { Field, Kind, Refused }

pub view EditTicket(job: Job, on.close) {
  var opened = Slip.of(job)
  var title = job.title
  var was_sent = false
  var refusal: Refusal? = none

  fn amendment() -> Amendment? {
    if not Kind.title.accepts(@title) { return none }
    Amendment { title: if @title == @opened.title { none } else { unicode.trim(@title) } }
  }

  fn send() {
    @refusal = none
    @was_sent = true
    if amendment() is some(wanted) {
      shop.amend(job, wanted, none) catch Refusal(why) {
        @refusal = why
        return
      }

      on.close()
    } else {
      await slip_form.focus_first_mistake()
    }
  }

  <dialog.Dialog class="editing" aria-label="Edit the ticket" on.close={on.close()}>
    <h2>"Edit the ticket"</h2>
    <form on.submit={await send()}>
      <fieldset>
        <Field label="Title" id="title" kind={:title} was_sent={@was_sent} typed={edit @title}/>
      </fieldset>
      if @refusal is some(why) { <Refused why={why}/> }
      <footer>
        <button type="button" on.click={on.close()}>"Cancel"</button>
        <button class="primary">"Save"</button>
      </footer>
    </form>
  </dialog.Dialog>
}
