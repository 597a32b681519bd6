// Why `Choice.up_to` keeps added times out of an older link.
part of selection

// A choice got the arc `was` of the `earlier` times, and more have been added since. Cut off at one
// of those earlier times, it's still not refused, and gets just the points of `was` up to there.
pub proof fn later_times_are_left_out(
  earlier: Points,
  times: Points,
  choice: Choice,
  was: Arc,
  last: Int,
) {
  require earlier.size <= times.size, every i in 0..earlier.size { times[i] == earlier[i] }
  require is_chosen(:time, earlier, choice, was), was.first <= last < earlier.size
  claim not has_no_points(:time, times, choice.up_to(times[last]))
  claim every now: Arc {
    if is_chosen(:time, times, choice.up_to(times[last]), now) {
      every i in 0..times.size { now.has(i) == (was.has(i) and i <= last) }
    }
  }

  match choice {
    :within(range) => {
      prove selection_spec.includes(:time, range, earlier[was.first])
      prove every i in 0..times.size { (times[i] <= times[last]) == (i <= last) }
    }
    :near(value) => {
      spec cut = min(value, times[last])
      prove every i in 0..times.size { (times[i] <= times[last]) == (i <= last) }
      prove is_nearest(:time, times, cut, was.first)
      prove not selection_spec.is_past_an_end(:time, times, cut, was.first)
      prove every i in 0..times.size {
        if is_nearest(:time, times, cut, i) { i == was.first }
      }
    }
  }
}
