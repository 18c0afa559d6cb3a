import ./samples { best_layout, relaxed }
import ./search
import ./slip { Slip }
import ./survey { agrees_with_survey }

expect Set.of(jobs.map(job => job.id)).size == jobs.size

test "every record can be beaten, and every best known length can be reached" {
  job = each(jobs)
  layout = best_layout(job)
  expect agrees_with_survey(layout)
  expect relaxed(Slip.of(job), layout).centimeters() == job.best_known
  expect job.rank(job.best_known) == :master
}

test "a short search finds nothing better than the best known" {
  job = each(jobs)
  found = search.climb(job, 1, 3) else panic("this seed's slices can be evened out")
  expect found.centimeters() >= job.best_known
}

test "a hundredth of a centimeter decides a rank" {
  lengths: List<Centimeters> = [26.72, 26.71, 25.55, 25.54, 25.53]
  expect lengths.map(length => jobs[1].rank(length))
    == [:filled, :record, :record, :master, :master]
}
