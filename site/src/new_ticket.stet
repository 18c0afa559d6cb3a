// Writing a ticket. What's typed stays in the form until a ticket has been opened from it.
import icons { Icon }
import ./intake
import ./picture/frame
import ./rules/menu
import ./rules/slip { Slip }
import ./shop
import ./slip_form { Draft, OrderField, SlipForm }

const hint = "Two to eight orders of 30 to 300 g, and a margin of 2 to 10 g. The slab will weigh "
  + "what the orders add up to."

var draft = Draft {}
var is_open = false

pub fn open() { @is_open = true }

fn open_job_for(take written: Slip) {
  shop.choose_job(await intake.job_for(written))
  @draft = Draft {}
}

pub view NewTicket() {
  if @is_open {
    <SlipForm
      heading="Write a ticket"
      hint={hint}
      button="Write the ticket"
      draft={edit @draft}
      carry_out={written => await open_job_for(written)}
      orders={Orders}
      slabs={Slabs}
      on.close={@is_open = false}
    />
  }
}

view Orders() {
  for at in 0..@draft.orders.size {
    <div class="order-entry">
      <OrderField number={at + 1} was_sent={@draft.was_sent} typed={edit @draft.orders[at]}/>
      <button
        type="button"
        class="icon ghost"
        aria-label="Remove order {at + 1}"
        disabled={@draft.orders.size <= slip.min_orders}
        on.click={_ = @draft.orders.remove(at)}
      >
        <Icon name={icons.x}/>
      </button>
    </div>
  }
  <button
    type="button"
    class="add"
    disabled={@draft.orders.size >= slip.max_orders}
    on.click={
      @draft.orders.push("")
      Window.focus("slip-order-{@draft.orders.size}")
    }
  >
    <Icon name={icons.plus}/>"Add an order"
  </button>
}

view Slabs() {
  <div class="slabs" role="radiogroup" aria-label="Slab">
    for at, job in menu.jobs key at {
      <label>
        <svg viewBox="-15 -12 30 24" aria-hidden="true">
          <polygon points={frame.svg_points(job.slab.trace())}/>
        </svg>
        <input
          type="radio"
          name="slab"
          checked={@draft.slab_number == at + 1}
          on.change={@draft.slab_number = at + 1}
        />
        "Slab {at + 1}"
      </label>
    }
  </div>
}
