// The form for writing or editing a ticket. Closing it stops the apprentice.
import unicode
import widgets/dialog
import ./intake
import ./rules/rail { Refusal }
import ./rules/slip { Flaw, Slip }

// What's been typed. Nothing is marked as wrong until the form has been sent once.
pub data Draft {
  title: Text = "",
  orders: List<Text> = ["", ""],
  margin: Text = "5",
  slab_number: Int = 1,
  was_sent: Bool = false,
}

pub fn Draft.of(written: Slip) -> Draft {
  Draft {
    title: written.title,
    orders: written.orders.map(order => "{order}"),
    margin: "{written.margin}",
    slab_number: written.slab_number,
  }
}

fn Draft.slip(self) -> Slip? {
  var orders = List<Int>()
  for typed in @orders { orders.push(try grams_in(typed)) }
  margin = try grams_in(@margin)
  written = Slip { title: unicode.trim(@title), slab_number: @slab_number, orders, margin }
  if written.flaw() is none { written } else { none }
}

pub fn grams_in(typed: Str) -> Int? { unicode.trim(typed).to_int() }

// `carry_out` gets only a slip that's within the limits. The form closes once that has succeeded.
pub view SlipForm(
  heading: Str,
  hint: Str,
  button: Str,
  edit draft: Draft,
  needs_apprentice: Bool = true,
  carry_out: later fn(Slip) fails Refusal,
  orders: view(),
  slabs: view(),
  on.close,
) {
  var pending: Slip? = none
  var refusal: Refusal? = none
  live is_waiting = needs_apprentice and @pending is not none

  fn send() {
    @refusal = none
    @draft.was_sent = true
    @pending = @draft.slip()
    await next_draw()
    Window.focus_match("[aria-invalid=true]", 0)
  }

  task finish {
    restart on @pending

    sent = @pending else return
    await carry_out(sent) catch why {
      @refusal = why
      @pending = none
      return
    }

    await on.close()
  }

  <dialog.Dialog class="slip" aria-label={heading} on.close={on.close()}>
    <h2>{heading}</h2>
    <p class="muted">{hint}</p>
    <form on.submit={await send()}>
      <fieldset disabled={@is_waiting}>
        <TitleField draft={edit @draft}/>
        orders()
        <MarginField draft={edit @draft}/>
        slabs()
      </fieldset>
      if @is_waiting { <intake.Waiting/> }
      if @refusal is some(why) {
        <p class="alert danger" role="alert" tabindex="-1" autofocus>{why.reason()}</p>
      }
      <footer>
        <button type="button" on.click={on.close()}>"Cancel"</button>
        <button class="primary">{button}</button>
      </footer>
    </form>
  </dialog.Dialog>
}

view TitleField(edit draft: Draft) {
  is_wrong = @draft.was_sent and not slip.is_title(unicode.trim(@draft.title))

  <Field label="Title" id="title" flaw={:title} is_wrong={is_wrong} typed={edit @draft.title}/>
}

view MarginField(edit draft: Draft) {
  is_wrong = @draft.was_sent and grams_in(@draft.margin).map(slip.is_margin) != true

  <Field label="Margin" id="margin" flaw={:margin} is_wrong={is_wrong} typed={edit @draft.margin}/>
}

pub view OrderField(number: Int, was_sent: Bool, edit typed: Text) {
  is_wrong = was_sent and grams_in(@typed).map(slip.is_order) != true

  <Field
    label="Order {number}"
    id="order-{number}"
    flaw={:order}
    is_wrong={is_wrong}
    typed={edit @typed}
  />
}

view Field(label: Str, id: Str, flaw: Flaw, is_wrong: Bool, edit typed: Text) {
  <div class="field">
    <label for="slip-{id}">{label}</label>
    <div class="input">
      <input
        id="slip-{id}"
        inputmode={if flaw == :title { "text" } else { "numeric" }}
        autocomplete="off"
        aria-invalid={is_wrong}
        aria-describedby="mistake-{id}"
        value={edit @typed}
      />
      if flaw != :title { <span>"g"</span> }
    </div>
    <small id="mistake-{id}" class="danger">
      if is_wrong { {flaw.rule} }
    </small>
  </div>
}
