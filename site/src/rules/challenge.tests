import ../geometry/point { Point }
import ./menu
import ./samples { best_layout, big_tee_within, relaxed, upright_cut }
import ./survey { agrees_with_survey, fills_by_survey }

test "a link carries its ticket and its layout exactly, in under 2,000 characters" {
  job = each(menu.jobs)
  sent = Slip { ..Slip.of(job), title: "餅 & <b>tea</b> #1?" }
  fragment = fragment_for(sent, best_layout(job))
  expect read(fragment).slip == sent and read(fragment).layout == best_layout(job)
  expect is_in(fragment) and fragment.size < 1900
}

test "a link that's cut off anywhere can't be read" {
  whole = fragment_for(big_tee_within(6), upright_cut())
  for size in 1..whole.size {
    expect is_in(whole[..size])
    expect read(whole[..size]) fails BadLink.unreadable
  }
}

expect not is_in("") and not is_in("top")

test "a link is refused if its ticket breaks a limit" {
  (sent, flaw) = each(
    (Slip { ..big_tee_within(6), title: " " }, Flaw.title),
    (Slip { ..big_tee_within(6), orders: [] }, Flaw.order_count),
    (Slip { ..big_tee_within(6), orders: [301, 301] }, Flaw.order),
    (big_tee_within(Int.max_value()), Flaw.margin),
    (Slip { ..big_tee_within(6), slab_number: 0 }, Flaw.slab),
  )
  _ = read(fragment_for(sent, upright_cut())) catch why {
    expect why == :flawed(flaw)
    return
  }

  panic("it was taken")
}

test "a link is refused if its layout fills some other ticket" {
  layout = relaxed(big_tee_within(6), upright_cut())
  expect layout.weights(480.0).sorted_by(it => it.units) == [234.0, 246.0]
  expect read(fragment_for(big_tee_within(6), layout)) succeeds
  sent = each(
    big_tee_within(2),
    Slip { ..big_tee_within(6), orders: [240, 210, 30] },
    Slip { ..big_tee_within(6), slab_number: 2 },
  )
  expect read(fragment_for(sent, layout)) fails BadLink.unfilled
}

type Place = Int where 0 <= it < 20

type Forgery =
  | moved(Place, Point)
  | slid(Place, F64)
  | bowed(Place, F64)
  | replaced(Place, Cut)
  | dropped(Place)
  | added(Junction)

test "a forged layout is refused, unless the survey finds that it fills the ticket" (
  forgery: Forgery,
) {
  job = each(menu.jobs[0], menu.jobs[2], menu.jobs[7])
  var layout = best_layout(job)
  (junctions, cuts) = (layout.junctions.size, layout.cuts.size)
  match forgery {
    :moved(at, point) => layout.junctions[at % junctions] = :inside(point)
    :slid(at, angle) => layout.junctions[at % junctions] = :on_rim(angle)
    :bowed(at, bow) => layout.cuts[at % cuts].bow = bow
    :replaced(at, cut) => layout.cuts[at % cuts] = cut
    :dropped(at) => _ = layout.cuts.remove(at % cuts)
    :added(junction) => layout.junctions.push(junction)
  }

  taken = read(fragment_for(Slip.of(job), layout)) catch _ { return }
  expect agrees_with_survey(taken.layout)
  expect fills_by_survey(taken.layout, taken.slip.orders, taken.slip.margin)
}
