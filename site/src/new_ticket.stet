// The form for writing a ticket. What's typed stays there until a ticket has been opened from it.
import icons { Icon }
import unicode
import widgets/dialog
import ./intake
import ./picture/frame
import ./rules/menu
import ./rules/rail { Refusal }
import ./rules/slip { Slip }
import ./shop
import ./slip_form { Field, Refused, grams_in }

data Draft {
  title: Text = "",
  orders: List<Text> = ["", ""],
  margin: Text = "5",
  slab_number: Int = 1,
  was_sent: Bool = false,
}

var draft = Draft {}
var is_open = false

pub fn open() { @is_open = true }

fn Draft.slip(self) -> Slip? {
  var orders = List<Int>()
  for typed in @orders { orders.push(try grams_in(typed)) }
  margin = try grams_in(@margin)
  written = Slip { title: unicode.trim(@title), slab_number: @slab_number, orders, margin }
  if written.flaw() is none { written } else { none }
}

pub view NewTicket() {
  if @is_open {
    <dialog.Dialog class="writing" aria-label="Write a ticket" on.close={@is_open = false}>
      <h2>"Write a ticket"</h2>
      <p class="muted">
        "Two to eight orders of 30 to 300 g, and a margin of 2 to 10 g. The slab will weigh what "
        "the orders add up to."
      </p>
      <Form/>
    </dialog.Dialog>
  }
}

// Closing the form stops the apprentice.
view Form() {
  var pending: Slip? = none
  var refusal: Refusal? = none

  fn send() {
    @refusal = none
    @draft.was_sent = true
    @pending = @draft.slip()
    await slip_form.focus_first_mistake()
  }

  task write {
    restart on @pending

    written = @pending else return
    job = await intake.job_for(written) catch Refusal(why) {
      @refusal = why
      @pending = none
      return
    }

    shop.choose_job(job)
    @draft = Draft {}
    @is_open = false
  }

  <form on.submit={await send()}>
    <fieldset class="entries" disabled={@pending is not none}>
      <Field
        label="Title"
        id="title"
        kind={:title}
        was_sent={@draft.was_sent}
        typed={edit @draft.title}
      />
      <Orders/>
      <Field
        label="Margin"
        id="margin"
        kind={:margin}
        was_sent={@draft.was_sent}
        typed={edit @draft.margin}
      />
      <Slabs/>
    </fieldset>
    if @pending is not none { <intake.Waiting/> }
    if @refusal is some(why) { <Refused why={why}/> }
    <footer>
      <button type="button" on.click={@is_open = false}>"Cancel"</button>
      <button class="primary">"Write the ticket"</button>
    </footer>
  </form>
}

view Orders() {
  for at in 0..@draft.orders.size {
    <div class="order-entry">
      <Field
        label="Order {at + 1}"
        id="order-{at + 1}"
        kind={:order}
        was_sent={@draft.was_sent}
        typed={edit @draft.orders[at]}
      />
      <button
        type="button"
        class="icon ghost"
        aria-label="Remove order {at + 1}"
        disabled={@draft.orders.size <= slip.min_orders}
        on.click={_ = @draft.orders.remove(at)}
      >
        <Icon name={icons.x}/>
      </button>
    </div>
  }
  <button
    type="button"
    class="add"
    disabled={@draft.orders.size >= slip.max_orders}
    on.click={
      @draft.orders.push("")
      Window.focus("slip-order-{@draft.orders.size}")
    }
  >
    <Icon name={icons.plus}/>"Add an order"
  </button>
}

view Slabs() {
  <div class="slabs" role="radiogroup" aria-label="Slab">
    for at, job in menu.jobs key at {
      <label>
        <svg viewBox="-15 -12 30 24" aria-hidden="true">
          <polygon points={frame.svg_points(job.slab.trace())}/>
        </svg>
        <input
          type="radio"
          name="slab"
          checked={@draft.slab_number == at + 1}
          on.change={@draft.slab_number = at + 1}
        />
        "Slab {at + 1}"
      </label>
    }
  </div>
}
