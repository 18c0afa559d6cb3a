// The form for writing a ticket. What's typed stays there until a ticket has been opened from it.
import icons { Icon }
import unicode
import widgets/dialog
import ./intake
import ./picture/frame
import ./rules/menu
import ./rules/rail { Refusal }
import ./rules/slip { Flaw, Slip }
import ./shop

data Draft {
  title: Text = "",
  orders: List<Text> = ["", ""],
  margin: Text = "5",
  slab_number: Int = 1,
  // Nothing is marked as wrong until the form has been sent once.
  was_sent: Bool = false,
}

var draft = Draft {}
var is_open = false

pub fn open() { @is_open = true }

fn grams_in(typed: Str) -> Int? { unicode.trim(typed).to_int() }

table Kind | flaw: Flaw {
  title    | :title
  order    | :order
  margin   | :margin
}

fn Kind.accepts(self, typed: Str) -> Bool {
  match self {
    :title => slip.is_title(unicode.trim(typed))
    :order => grams_in(typed) is some(grams) and slip.is_order(grams)
    :margin => grams_in(typed) is some(grams) and slip.is_margin(grams)
  }
}

fn Draft.slip(self) -> Slip? {
  var orders = List<Int>()
  for typed in @orders { orders.push(try grams_in(typed)) }
  margin = try grams_in(@margin)
  written = Slip { title: unicode.trim(@title), slab_number: @slab_number, orders, margin }
  if written.flaw() is none { written } else { none }
}

pub view NewTicket() {
  if @is_open {
    <dialog.Dialog class="writing" aria-label="Write a ticket" on.close={@is_open = false}>
      <h2>"Write a ticket"</h2>
      <p class="muted">
        "Two to eight orders of 30 to 300 g, and a margin of 2 to 10 g. The slab will weigh what "
        "the orders add up to."
      </p>
      <Form/>
    </dialog.Dialog>
  }
}

// Closing the form stops the apprentice.
view Form() {
  var pending: Slip? = none
  var refusal: Refusal? = none

  fn send() {
    @refusal = none
    @draft.was_sent = true
    @pending = @draft.slip()
    await next_draw()
    Window.focus_match("[aria-invalid=true]", 0)
  }

  task write {
    restart on @pending

    written = @pending else return
    job = await intake.job_for(written) catch Refusal(why) {
      @refusal = why
      @pending = none
      return
    }

    shop.choose_job(job)
    @draft = Draft {}
    @is_open = false
  }

  <form on.submit={await send()}>
    <fieldset class="entries" disabled={@pending is not none}>
      <Field label="Title" id="title" kind={:title} typed={edit @draft.title}/>
      <Orders/>
      <Field label="Margin" id="margin" kind={:margin} typed={edit @draft.margin}/>
      <Slabs/>
    </fieldset>
    if @pending is not none { <intake.Waiting/> }
    if @refusal is some(why) {
      <p class="alert danger" role="alert" tabindex="-1" autofocus>{why.reason()}</p>
    }
    <footer>
      <button type="button" on.click={@is_open = false}>"Cancel"</button>
      <button class="primary">"Write the ticket"</button>
    </footer>
  </form>
}

view Field(label: Str, id: Str, kind: Kind, edit typed: Text) {
  is_wrong = @draft.was_sent and not kind.accepts(@typed)

  <div class="field">
    <label for="slip-{id}">{label}</label>
    <div class="input">
      <input
        id="slip-{id}"
        inputmode={if kind == :title { "text" } else { "numeric" }}
        autocomplete="off"
        aria-invalid={is_wrong}
        aria-describedby="mistake-{id}"
        value={edit @typed}
      />
      if kind != :title { <span>"g"</span> }
    </div>
    <small id="mistake-{id}" class="danger">
      if is_wrong { {kind.flaw.rule} }
    </small>
  </div>
}

view Orders() {
  for at in 0..@draft.orders.size {
    <div class="order-entry">
      <Field
        label="Order {at + 1}"
        id="order-{at + 1}"
        kind={:order}
        typed={edit @draft.orders[at]}
      />
      <button
        type="button"
        class="icon ghost"
        aria-label="Remove order {at + 1}"
        disabled={@draft.orders.size <= slip.min_orders}
        on.click={_ = @draft.orders.remove(at)}
      >
        <Icon name={icons.x}/>
      </button>
    </div>
  }
  <button
    type="button"
    class="add"
    disabled={@draft.orders.size >= slip.max_orders}
    on.click={
      @draft.orders.push("")
      Window.focus("slip-order-{@draft.orders.size}")
    }
  >
    <Icon name={icons.plus}/>"Add an order"
  </button>
}

view Slabs() {
  <div class="slabs" role="radiogroup" aria-label="Slab">
    for at, job in menu.jobs key at {
      <label>
        <svg viewBox="-15 -12 30 24" aria-hidden="true">
          <polygon points={frame.svg_points(job.slab.trace())}/>
        </svg>
        <input
          type="radio"
          name="slab"
          checked={@draft.slab_number == at + 1}
          on.change={@draft.slab_number = at + 1}
        />
        "Slab {at + 1}"
      </label>
    }
  </div>
}
