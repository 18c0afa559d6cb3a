// The day's jobs, from the easiest to the hardest.
import ../geometry/slab { Slab, Wave }
import ./network { Centimeters }
import ./ticket { Ticket }

// `record` is the shop's, which is a good layout that can be beaten. `best_known` is the shortest
// that search.tests has found, and nobody has proved that it's the shortest there is.
pub data Job {
  id: Text,
  title: Text,
  story: Text,
  slab: Slab,
  ticket: Ticket,
  record: Centimeters,
  best_known: Centimeters,
} where best_known < record

pub table Rank | stars: Int {
  filled       | 1
  record       | 2
  master       | 3
}

pub fn Job.rank(self, length: Centimeters) -> Rank {
  // A tie doesn't beat the record.
  claim (result != :filled) == (length < @record)
  claim (result == :master) == (length <= @best_known)
  claim result.stars == 1 + Int(length < @record) + Int(length <= @best_known)

  if length >= @record { :filled } else if length > @best_known { :record } else { :master }
}

pub proof fn a_shorter_cut_never_earns_less(job: Job, shorter: Centimeters, longer: Centimeters) {
  claim if shorter <= longer { job.rank(shorter).stars >= job.rank(longer).stars }
}

pub fn has(id: Str) -> Bool { jobs.any(job => job.id == id) }

fn slab_of(half_width: F64, half_height: F64, waves: List<Wave>) -> Slab {
  Slab { half_width, half_height, waves }
}

pub const jobs: List<Job> = [
  Job {
    id: "tea",
    title: "Tea for two",
    story: "Two old friends, who will each insist that the other got more.",
    slab: slab_of(12.0, 9.3, [
      Wave(2, 0.06, 1.0), Wave(3, 0.2, 0.6), Wave(4, 0.1, 2.4), Wave(5, 0.14, 4.0),
    ]),
    ticket: Ticket { orders: [200.0, 200.0], margin: 5.0 },
    record: 20.79,
    best_known: 17.09,
  },
  Job {
    id: "generations",
    title: "Three generations",
    story: "Grandmother takes the large one. That has never been in question.",
    slab: slab_of(11.8, 9.4, [
      Wave(2, 0.1, 4.0), Wave(3, 0.16, 2.5), Wave(4, 0.18, 0.7), Wave(6, 0.08, 1.0),
    ]),
    ticket: Ticket { orders: [220.0, 150.0, 80.0], margin: 5.0 },
    record: 26.72,
    best_known: 25.54,
  },
  Job {
    id: "moon",
    title: "Moon viewing",
    story: "Four equal shares. Everyone cuts a cross, and a cross is never shortest.",
    slab: slab_of(11.2, 9.9, [
      Wave(2, 0.08, 2.0), Wave(3, 0.12, 5.0), Wave(5, 0.16, 1.2), Wave(7, 0.06, 3.0),
    ]),
    ticket: Ticket { orders: [120.0, 120.0, 120.0, 120.0], margin: 5.0 },
    record: 40.10,
    best_known: 39.20,
  },
  Job {
    id: "sumo",
    title: "The sumo stable",
    story: "One portion for the champion, and four for those who carry his bags.",
    slab: slab_of(12.2, 9.4, [
      Wave(2, 0.08, 5.2), Wave(3, 0.18, 3.6), Wave(4, 0.1, 1.0), Wave(5, 0.1, 5.5),
      Wave(7, 0.06, 0.4),
    ]),
    ticket: Ticket { orders: [260.0, 70.0, 70.0, 70.0, 70.0], margin: 4.0 },
    record: 43.48,
    best_known: 42.04,
  },
  Job {
    id: "picnic",
    title: "Blossom picnic",
    story: "Five cousins of five ages, and a slab that has spread like a flower.",
    slab: slab_of(11.2, 9.7, [Wave(2, 0.06, 0.4), Wave(3, 0.08, 2.0), Wave(5, 0.28, 4.4)]),
    ticket: Ticket { orders: [170.0, 140.0, 110.0, 80.0, 50.0], margin: 4.0 },
    record: 40.28,
    best_known: 39.20,
  },
  Job {
    id: "temple",
    title: "Temple offering",
    story: "Five portions for the monks, and a small one to leave for the fox.",
    slab: slab_of(12.2, 9.3, [
      Wave(2, 0.1, 1.4), Wave(3, 0.12, 0.2), Wave(4, 0.16, 3.6), Wave(6, 0.1, 5.0),
    ]),
    ticket: Ticket { orders: [130.0, 130.0, 100.0, 100.0, 100.0, 40.0], margin: 4.0 },
    record: 52.74,
    best_known: 51.73,
  },
  Job {
    id: "gods",
    title: "Seven lucky gods",
    story: "They share one boat, and are particular about who sits next to whom.",
    slab: slab_of(12.0, 9.2, [
      Wave(2, 0.1, 5.6), Wave(3, 0.22, 4.6), Wave(5, 0.1, 2.2), Wave(7, 0.08, 1.0),
    ]),
    ticket: Ticket { orders: [150.0, 150.0, 100.0, 100.0, 100.0, 50.0, 50.0], margin: 4.0 },
    record: 58.54,
    best_known: 56.96,
  },
  Job {
    id: "new-year",
    title: "New Year's Eve",
    story: "The whole street is at the door, and this is the last slab of the year.",
    slab: slab_of(12.2, 9.6, [
      Wave(2, 0.06, 2.4), Wave(3, 0.12, 1.4), Wave(4, 0.14, 4.4), Wave(5, 0.08, 0.3),
      Wave(7, 0.08, 3.3),
    ]),
    ticket: Ticket { orders: [180.0, 140.0, 110.0, 110.0, 80.0, 80.0, 50.0, 50.0], margin: 4.0 },
    record: 66.27,
    best_known: 63.92,
  },
]
