import ./samples { big_tee_within, pair, rail_of_pairs, relaxed, straight_marks, tee, upright_cut }
import ./sketch { Sketch }

test "a new ticket gets the measured lengths of its two layouts, and keeps them when it's saved" {
  var hung = Rail()
  job = hung.hang("new", big_tee_within(6), straight_marks())
  expect job.title == "Big tee" and job.ticket.total() == 480.0 and job.best_known == 17.89
  expect json.decode<Rail>(json.encode(hung)).jobs() == [job]
}

test "a ticket is refused unless it has two layouts that fill it, with the record the longer" {
  Marks { best_known, record } = straight_marks()
  marks: Marks? = each(
    none,
    some(Marks { best_known, record: best_known }),
    some(Marks { best_known: record, record: best_known }),
    some(Marks { best_known, record: Sketch.of(tee) }),
    some(Marks {
      best_known: Sketch { ..record, junctions: [:on_rim(0.0), :on_rim(1.2)] },
      record,
    }),
  )
  var hung = Rail()
  expect hung.hang("new", big_tee_within(6), marks) fails Refusal.no_lengths
  expect hung == Rail()
}

test "a full rail refuses a new ticket, but still finds its own and the shop's" {
  var hung = rail_of_pairs(12)
  expect hung.hang("new", pair(13), straight_marks()) fails Refusal.full
  expect hung.hang("new", Slip { ..pair(3), title: "Other" }, none).title == "Pair 3"
  expect hung.hang("new", pair(0), none).title == "Tea for two"
  expect hung == rail_of_pairs(12)
}

test "a damaged entry is left out, and takes no room" {
  var hung = rail_of_pairs(12)
  hung.entries["pair-2"].slip = each(
    Slip { ..pair(2), slab_number: 9 },
    Slip { ..pair(2), orders: [100, 300] },
    Slip { ..pair(2), margin: Int.max_value() },
  )
  expect hung.jobs().size == 11 and hung.look_up(big_tee_within(6)) is none
}

test "a new title changes nothing else, and needs no layouts" {
  var hung = rail_of_pairs(12), jobs = hung.jobs()
  amendment = Amendment { title: "Other", margin: each(none, some(5)) }
  expect hung.slip_to_try("pair-3", amendment) is none
  hung.amend("pair-3", amendment, none)
  jobs[2].title = "Other"
  expect hung.jobs() == jobs
}

test "a new margin takes the lengths of the new layouts, on a full rail too" {
  var hung = rail_of_pairs(12), jobs = hung.jobs()
  wider = Slip { ..pair(3), margin: 9 }
  expect hung.slip_to_try("pair-3", Amendment { margin: 9 }) == wider
  shortest = relaxed(wider, upright_cut())
  marks = Marks { best_known: Sketch.of(shortest), record: Sketch.of(upright_cut()) }
  hung.amend("pair-3", Amendment { margin: 9 }, marks)
  jobs[2] = Job {
    ..jobs[2],
    ticket: wider.ticket(),
    best_known: shortest.centimeters(),
    record: 17.89,
  }

  expect json.decode<Rail>(json.encode(hung)).jobs() == jobs
}

test "a refused amendment gives its reason, and changes nothing" {
  var hung = rail_of_pairs(2)
  _ = hung.hang("strict", Slip { ..pair(0), margin: 4 }, straight_marks())
  _ = hung.hang("loose", Slip { ..pair(2), margin: 6 }, straight_marks())
  before = json.encode(hung)
  (five, two) = (Amendment { title: "Other", margin: 5 }, Amendment { title: "Other", margin: 2 })
  expect hung.amend("strict", five, straight_marks()) fails Refusal.same_as(1, "Tea for two")
  expect hung.amend("loose", five, straight_marks()) fails Refusal.same_as(10, "Pair 2")
  expect hung.amend("loose", two, none) fails Refusal.no_lengths

  // The level cut is over 3 g out.
  expect hung.amend("loose", two, straight_marks()) fails Refusal.no_lengths
  for id in ["tea", "gone"] {
    expect hung.amend(id, five, straight_marks()) fails Refusal.deleted
  }

  expect json.encode(hung) == before
}

type Number = Int where 1 <= it <= 15
type Margin = Int where 4 <= it <= 6
type Step = write(Number) | delete(Number) | rename(Number) | set_margin(Number, Margin)
type Steps = List<Step> where it.size <= 12

fn place_of(wanted: Slip, model: [Slip]) -> Int? {
  model.find_where(it => it.orders == wanted.orders and it.margin == wanted.margin)
}

test "a rail agrees with a plain list" (steps: Steps) {
  var hung = rail_of_pairs(11), model = List.filled_by(11, at => pair(at + 1))
  for turn, step in steps {
    match step {
      :write(number) => if place_of(pair(number), model) is some(at) {
        expect hung.hang("{turn}", pair(number), straight_marks()).title == model[at].title
      } else if model.size < 12 {
        expect hung.hang("{turn}", pair(number), straight_marks()).title == "Pair {number}"
        model.push(pair(number))
      } else {
        expect hung.hang("{turn}", pair(number), straight_marks()) fails Refusal.full
      }
      :delete(number) => if number <= model.size {
        hung.remove(hung.jobs()[number - 1].id)
        _ = model.remove(number - 1)
      }
      :rename(number) => if number <= model.size {
        hung.amend(hung.jobs()[number - 1].id, Amendment { title: "Turn {turn}" }, none)
        model[number - 1].title = "Turn {turn}"
      }
      :set_margin(number, margin) => if number <= model.size {
        id = hung.jobs()[number - 1].id
        if place_of(Slip { ..model[number - 1], margin }, model) is some(at) and at != number - 1 {
          var refusal: Refusal? = none
          hung.amend(id, Amendment { margin }, straight_marks()) catch why { refusal = why }
          expect refusal == Refusal.same_as(9 + at, model[at].title)
        } else {
          hung.amend(id, Amendment { margin }, straight_marks())
          model[number - 1].margin = margin
        }
      }
    }

    expect hung.jobs().map(Slip.of) == model
  }
}
