// The shop's curtain, which has its name, and a flap for each job.
import widgets/tabs
import ./progress
import ./rules/menu
import ./shop

const job_numbers = List.filled_by(menu.jobs.size, number => Int(number))

pub view Curtain() {
  <header>
    <div class="sign">
      <h1>"The Shortest Mochi Cut"</h1>
      <p>"Mochi clings to the knife, so cut as little as you can."</p>
    </div>
    <tabs.Tabs
      id="jobs"
      aria-label="Tickets"
      items={job_numbers}
      selected={shop.job_number}
      on.select={shop.choose_job(menu.jobs[value])}
    >
      view label(number) {
        <span class="numeral">"{number + 1}"</span>
        <span class="sr-only">{menu.jobs[number].title}</span>
        stars = progress.stars[number]
        <span class="stars" role="img" aria-label={stars.with_noun("star", "stars")}>
          <b>{"★".repeat(stars)}</b>{"☆".repeat(3 - stars)}
        </span>
      }
    </tabs.Tabs>
  </header>
}
