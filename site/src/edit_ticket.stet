// Editing a ticket of the player's own.
import ./intake
import ./progress/tickets
import ./rules/apprentice { Marks }
import ./rules/menu { Job }
import ./rules/slip { Amendment, Slip }
import ./shop
import ./slip_form { Draft, SlipForm, grams_in }

const hint = "A title of 1 to 30 characters, and a margin of 2 to 10 g. A new margin brings new "
  + "lengths to beat, and only the layouts that fit it earn stars."

pub view EditTicket(job: Job, on.close) {
  var opened = Slip.of(job)
  var draft = Draft.of(@opened)
  live has_new_margin = grams_in(@draft.margin) != @opened.margin

  // Nothing is saved until the apprentice has tried a new margin.
  fn amend(take edited: Slip) {
    wanted = Amendment {
      title: if @draft.title != @opened.title { edited.title } else { none },
      margin: if @has_new_margin { edited.margin } else { none },
    }

    var marks: Marks? = none
    if tickets.slip_to_try(job, wanted) is some(amended) { marks = await intake.try_out(amended) }
    shop.amend(job, wanted, marks)
  }

  <SlipForm
    heading="Edit the ticket"
    hint={hint}
    button="Save"
    draft={edit @draft}
    needs_apprentice={@has_new_margin}
    carry_out={edited => await amend(edited)}
    on.close={on.close()}
  />
}
