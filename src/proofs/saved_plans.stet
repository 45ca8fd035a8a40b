// The terms and the lemma that the proof of `reads_back` goes through.
part of saved_plans

spec fn lists_names(names: [Text], treatments: [Frozen<Treatment>]) -> Bool {
  names.size == treatments.size and every at in 0..names.size { names[at] == treatments[at].name }
}

// Each of its positions is one of the treatments.
spec fn fits(work: SavedWork, treatments: [Frozen<Treatment>]) -> Bool {
  every year in 0..years {
    if work.treatments[year] is some(at) { 0 <= at < treatments.size }
  }
}

spec fn has_schedule(work: SavedWork, schedule: Schedule, treatments: [Frozen<Treatment>]) -> Bool {
  fits(work, treatments) and every year in 0..years {
    schedule[year] == if work.treatments[year] is some(at) { some(treatments[at]) } else { none }
  }
}

spec fn stands_for(work: SavedWork, entry: Entry, treatments: [Frozen<Treatment>]) -> Bool {
  work.segment == entry.segment.name and has_schedule(work, entry.schedule, treatments)
}

spec fn has_no_work(entry: Entry) -> Bool {
  every year in 0..years { entry.schedule[year] is none }
}

// No work is made up, and none is lost.
spec fn records(saved: [SavedWork], entries: [Entry], treatments: [Frozen<Treatment>]) -> Bool {
  (every work in saved {
    any entry in entries { stands_for(work, entry, treatments) }
  })
    and every entry in entries {
      has_no_work(entry) or any work in saved { stands_for(work, entry, treatments) }
    }
}

spec fn comes_from(entry: Entry, saved: [SavedWork], treatments: [Frozen<Treatment>]) -> Bool {
  (any work in saved { stands_for(work, entry, treatments) })
    or (has_no_work(entry) and every work in saved { work.segment != entry.segment.name })
}

spec fn holds(saved: SavedPlan, plan: Plan, network: Network) -> Bool {
  is_for(plan, network)
    and has_unique_names(network)
    and lists_names(saved.treatments, network.treatments)
    and records(saved.work, plan.entries, network.treatments)
}

spec fn entry_for(segment: Segment, entries: [Entry]) -> Entry {
  entries.first_where(entry => entry.segment.name == segment.name)
    else Entry { segment, schedule: [none; years] }
}

// A segment's name picks out its entry, so the two lists differ only as their segments' order does.
proof fn same_work(saved: [SavedWork], before: [Entry], after: [Entry], network: Network) {
  require network.segments.all_distinct(segment => segment.name)
  require is_permutation(before.map(entry => entry.segment), network.segments)
  require identical(after.map(entry => entry.segment), network.segments)
  require records(saved, before, network.treatments)
  require every entry in after { comes_from(entry, saved, network.treatments) }
  claim is_permutation(after, before)

  segments = before.map(entry => entry.segment)
  permutation_map(segments, network.segments, segment => entry_for(segment, before))
  prove before.all_distinct(entry => entry.segment.name)
  prove identical(segments.map(segment => entry_for(segment, before)), before)
  prove identical(network.segments.map(segment => entry_for(segment, before)), after)
}
