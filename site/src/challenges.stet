// Sending a challenge, and taking in one that the page's address holds.
import browser
import icons { Icon }
import router
import widgets/dialog
import ./intake
import ./progress/friends_cuts
import ./rules/challenge { BadLink }
import ./rules/network { Network }
import ./rules/rail { Refusal }
import ./rules/slip { Slip }
import ./shop

var is_waiting = false
var refusal: Text? = none

task take_link {
  restart on router.fragment()

  @is_waiting = challenge.is_in(router.fragment())
  if not @is_waiting { return }
  @refusal = none
  await receive(router.fragment()) catch failure {
    @refusal = match failure {
      BadLink(why) => why.reason()
      Refusal(why) => why.reason()
    }
  }

  drop_link()
}

fn receive(take fragment: Text) {
  received = challenge.read(fragment)
  job = await intake.job_for(received.slip)
  friends_cuts.keep(job, received.layout)
  shop.choose_job(job)
}

// This keeps a reload or Back from taking the link in again, and stops the apprentice if he's busy.
fn drop_link() { router.replace(Href.on_this_site(bare_address()) else "/") }

fn bare_address() -> Text { router.url.cut('#').0 }

pub view Arrival() {
  if @refusal is some(reason) {
    <dialog.AlertDialog class="challenge" aria-label="Challenge refused" on.close={@refusal = none}>
      <h2>"This challenge can't be taken"</h2>
      <p role="alert">{reason}</p>
      <footer>
        <button class="primary" on.click={@refusal = none}>"Back to the board"</button>
      </footer>
    </dialog.AlertDialog>
  } else if @is_waiting {
    <dialog.AlertDialog class="challenge" aria-label="A friend's challenge" on.close={drop_link()}>
      <h2>"A friend's challenge"</h2>
      <intake.Waiting/>
      <footer><button on.click={drop_link()}>"Cancel"</button></footer>
    </dialog.AlertDialog>
  }
}

pub view ChallengeButton(shortest: Network) {
  var is_open = false

  <button class="send" on.click={@is_open = true}>
    <Icon name={icons.send}/>"Challenge a friend"
  </button>
  if @is_open {
    <dialog.Dialog class="challenge" aria-label="Your challenge" on.close={@is_open = false}>
      <h2>"Can they beat {shortest.centimeters()} cm?"</h2>
      <p>
        "This link carries the ticket and your shortest layout. Your friend is shown the layout only "
        "once they've tied or beaten it."
      </p>
      <Link
        fragment={challenge.fragment_for(Slip.of(shop.job), shortest)}
        on.done={@is_open = false}
      />
    </dialog.Dialog>
  }
}

view Link(fragment: Str, on.done) {
  var origin = window.origin
  var notice = ""
  live link = "{@origin}{bare_address()}#{fragment}"

  fn copy_link() {
    @notice = if await Clipboard.write(@link) {
      "Copied."
    } else {
      "Select it, and copy it by hand."
    }
  }

  <input aria-label="Link" readonly value={@link}/>
  <footer>
    <span role="status">{@notice}</span>
    <button on.click={on.done()}>"Done"</button>
    <button class="primary" autofocus on.click={await copy_link()}>"Copy the link"</button>
  </footer>
}
