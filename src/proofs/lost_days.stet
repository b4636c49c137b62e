// Why lost days can be counted a period at a time.
part of lost_days

proof fn count_adds_a_run(future: Future, batch: Shipment, first: Day, end: Int, is_lost: Bool) {
  require future.today <= first <= end
  require every day in first..end { future.is_lost(batch, day) == is_lost }
  claim future.count_before(batch, end)
    == future.count_before(batch, first) + if is_lost { end - first } else { 0 }
  decreases end - first

  if first < end { count_adds_a_run(future, batch, first, end - 1, is_lost) }
}
