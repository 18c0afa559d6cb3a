// The Shortest Mochi Cut: divide a slab into the portions on a ticket, with as little cutting as
// you can.
import site
import widgets/dialog
import widgets/shortcuts
import widgets/tabs
import widgets/tooltips
import ./board { Board }
import ./challenges { Arrival }
import ./coach { Coach }
import ./commands
import ./curtain { Curtain }
import ./help { Help }
import ./length_card { LengthCard }
import ./new_ticket { NewTicket }
import ./records_card { RecordsCard }
import ./shop
import ./sound { SoundSwitch }
import ./ticket_card { TicketCard }
import ./toolbar { Toolbar }

// As Wasm, the apprentice works four or five times as fast.
const config = site.Config { wasm: ["site/src/rules/apprentice"] }

var listener = shortcuts.Listener()

fn hear_key(event: KeyEvent) {
  if event.key == "Escape" { shop.come_to_rest() }
  if @listener.press(event, commands.keyed) is some(command) { commands.run(command) }
}

view Page() {
  <div class="shop light" on.keydown={hear_key(event)}>
    <Curtain/>
    <main>
      <tabs.Panel id="jobs" class="counter">
        // The key closes a ticket's form if another ticket is opened under it.
        <TicketCard key={shop.job.id}/>
        <div class="bench"><Coach/><Board/><Toolbar/></div>
        <div class="score">
          <LengthCard/>
          <RecordsCard/>
          <div class="extras"><Help/><SoundSwitch/></div>
        </div>
      </tabs.Panel>
    </main>
    <NewTicket/>
    <Arrival/>
    <dialog.ConfirmDialog/>
    <tooltips.Tooltips/>
  </div>
}
