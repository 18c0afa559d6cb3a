// The shop's curtain, which has its name, and a flap for each job.
import icons { Icon }
import widgets/tabs
import ./new_ticket
import ./progress/own_layouts
import ./progress/tickets
import ./shop

live job_numbers = List.filled_by(tickets.jobs.size, number => Int(number))

pub view Curtain() {
  <header class.short={tickets.jobs.size <= 12}>
    <div class="sign">
      <h1>"The Shortest Mochi Cut"</h1>
      <p>"Mochi clings to the knife, so cut as little as you can."</p>
      <button on.click={new_ticket.open()}><Icon name={icons.plus}/>"New ticket"</button>
    </div>
    <tabs.Tabs
      id="jobs"
      aria-label="Tickets"
      items={@job_numbers}
      selected={shop.job_number}
      on.select={shop.choose_job(tickets.jobs[value])}
    >
      view label(number) {
        <span class="numeral" data-tip={tickets.jobs[number].title}>"{number + 1}"</span>
        <span class="sr-only">{tickets.jobs[number].title}</span>
        stars = own_layouts.stars[number]
        <span class="stars" role="img" aria-label={stars.with_noun("star", "stars")}>
          <b>{"★".repeat(stars)}</b>{"☆".repeat(3 - stars)}
        </span>
      }
    </tabs.Tabs>
  </header>
}
