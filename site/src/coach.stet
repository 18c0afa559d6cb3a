// The line above the board, which says what to do next.
import ./shop

live advice = shop.refusal else next_step()

fn next_step() -> Text {
  (cut, ordered) = (shop.weights.size, shop.job.ticket.orders.size)
  if cut == 1 {
    return "Drag across the slab to cut it. This ticket needs {ordered} portions."
  }

  if cut < ordered {
    return "That's {cut} of {ordered} portions. Drag across one to divide it."
  }

  if shop.play.running {
    return "Every weight is right. Now the cuts relax like soap film…"
  }

  if shop.current.relaxed is not none { return "That's as short as these cuts will go." }
  if shop.current.is_filled() {
    return "Every weight is right. Let go, and the cuts will relax."
  }

  "Now get the weights right. Drag a dark dot to move a junction, or drag a cut to bow it."
}

pub view Coach() {
  <p class="coach" class.refusal={shop.refusal is not none} role="status">{@advice}</p>
}
