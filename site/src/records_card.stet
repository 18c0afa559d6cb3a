// The lengths to beat, and the player's shortest layouts, any of which can be put back on the
// board.
import ./challenges { ChallengeButton }
import ./picture/frame
import ./progress/friends_cuts
import ./progress/own_layouts
import ./rules/bench { Bench }
import ./rules/menu { Rank }
import ./rules/network { Network }
import ./shop
import ./toppings { topping_of }

live set_aside = own_layouts.set_aside(shop.job)

pub view RecordsCard() {
  <section class="paper">
    <h2 class="eyebrow">"Stars"</h2>
    <p class="note">"These rate your best so far. The stamp rates the layout on the board."</p>
    <ul class="goals">
      <Goal rank={:filled}><span>"Fill the ticket"</span></Goal>
      <Goal rank={:record}><span>"Beat the shop's record "</span><b>"{shop.job.record}"</b></Goal>
      <Goal rank={:master}><span>"Reach the best known "</span><b>"{shop.job.best_known}"</b></Goal>
    </ul>
    if shop.friends_cut is some(layout) {
      <FriendsCut layout={layout}/>
    } else if friends_cuts.has_set_aside(shop.job) {
      <div class="friend">
        <p class="note">
          "Your friend's cut needs a wider margin, and is kept until there is one."
        </p>
      </div>
    }
    <h2 class="eyebrow">"Your shortest layouts"</h2>
    if shop.best_layouts.is_empty() {
      <p class="note">"None yet. Your best six are kept here."</p>
    }
    <Layouts class="layouts" layouts={shop.best_layouts}/>
    if shop.best_layouts.first() is some(shortest) {
      <ChallengeButton key={shop.job.id} shortest={shortest}/>
    }
    if not @set_aside.is_empty() {
      <div class="aside">
        <h2 class="eyebrow">"Outside the margin"</h2>
        <p class="note">"These need a wider margin, so they earn no stars for now."</p>
        <Layouts class="set-aside" layouts={@set_aside}/>
      </div>
    }
  </section>
}

view Layouts(layouts: [Network], ...div) {
  <div ...>
    for place, layout in layouts key place {
      <button
        class="plain"
        aria-label="Put back the {layout.centimeters()} cm layout"
        on.click={shop.put_back(layout)}
      >
        <Thumbnail layout={layout}/>
        "{layout.centimeters()}"
      </button>
    }
  </div>
}

view FriendsCut(layout: Network) {
  length = layout.centimeters()

  <div class="friend">
    <p class="rival"><span>"Friend's cut "</span><b>"{length}"</b></p>
    if shop.best_layouts.any(own => own.centimeters() <= length) {
      <div role="img" aria-label="Your friend's layout"><Thumbnail layout={layout}/></div>
    } else {
      <p class="note">"Tie it or beat it to see how it was cut."</p>
    }
  </div>
}

view Goal(rank: Rank, children: view()) {
  is_met = own_layouts.stars[shop.job_number] >= rank.stars

  <li class.met={is_met}>
    <span class="star" role="img" aria-label={if is_met { "Earned" } else { "Not earned" }}>
      if is_met { "★ " } else { "☆ " }
    </span>
    children()
  </li>
}

view Thumbnail(layout: Network) {
  <svg viewBox="-15 -12 30 24" aria-hidden="true">
    for portion, order in Bench.restored(shop.job.ticket, layout).matching.order_of key portion {
      <polygon points={frame.svg_points(layout.outline(portion))} fill={topping_of(order).color}/>
    }
  </svg>
}
