import ./notebook { Sketch }
import ./samples { big_tea, pair, rail_of_pairs, straight_marks, tee }

test "a new ticket gets the measured lengths of its two layouts, and keeps them when it's saved" {
  var hung = Rail()
  job = hung.hang("new", big_tea, straight_marks())
  expect job.title == "Big tea" and job.ticket.total() == 480.0 and job.best_known == 17.89
  expect json.decode<Rail>(json.encode(hung)).jobs() == [job]
}

test "a ticket is refused unless it has two layouts that fill it, with the record the longer" {
  Marks { best_known, record } = straight_marks()
  marks: Marks? = each(
    none,
    some(Marks { best_known, record: best_known }),
    some(Marks { best_known: record, record: best_known }),
    some(Marks { best_known, record: Sketch.of(tee) }),
    some(Marks {
      best_known: Sketch { ..record, junctions: [:on_rim(0.0), :on_rim(1.2)] },
      record,
    }),
  )
  var hung = Rail()
  expect hung.hang("new", big_tea, marks) fails Refusal.no_lengths
  expect hung == Rail()
}

test "a full rail refuses a new ticket, but still finds its own and the shop's" {
  var hung = rail_of_pairs(12)
  expect hung.hang("new", pair(13), straight_marks()) fails Refusal.full
  expect hung.hang("new", Slip { ..pair(3), title: "Other" }, none).title == "Pair 3"
  expect hung.hang("new", pair(0), none).title == "Tea for two"
  expect hung == rail_of_pairs(12)
}

test "a damaged entry is left out, and takes no room" {
  var hung = rail_of_pairs(12)
  hung.entries["pair-2"].slip = each(
    Slip { ..pair(2), slab_number: 9 },
    Slip { ..pair(2), orders: [100, 300] },
    Slip { ..pair(2), margin: Int.max_value() },
  )
  expect hung.jobs().size == 11 and hung.look_up(big_tea) is none
}

type Number = Int where 1 <= it <= 15
type Step = write(Number) | delete(Number)
type Steps = List<Step> where it.size <= 12

test "a rail agrees with a plain list" (steps: Steps) {
  var hung = rail_of_pairs(11), model = List.filled_by(11, at => Int(at) + 1)
  for turn, step in steps {
    match step {
      :write(number) => if model.has(number) or model.size < 12 {
        expect hung.hang("{turn}", pair(number), straight_marks()).title == "Pair {number}"
        if not model.has(number) { model.push(number) }
      } else {
        expect hung.hang("{turn}", pair(number), straight_marks()) fails Refusal.full
      }
      :delete(number) => if model.find(number) is some(at) {
        hung.remove(hung.jobs()[at].id)
        _ = model.remove(at)
      }
    }

    expect hung.jobs().map(Slip.of) == model.map(pair)
  }
}
