// The Shortest Mochi Cut: divide a slab into the portions on a ticket, with as little cutting as
// you can.
import widgets/tabs
import ./board { Board }
import ./coach { Coach }
import ./curtain { Curtain }
import ./length_card { LengthCard }
import ./ticket_card { TicketCard }

view Page() {
  <div class="shop light">
    <Curtain/>
    <main>
      <tabs.Panel id="jobs" class="counter">
        <TicketCard/>
        <div class="bench"><Coach/><Board/></div>
        <div class="score"><LengthCard/></div>
      </tabs.Panel>
    </main>
  </div>
}
