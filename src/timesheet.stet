// Divides a station's time among the things that it can be doing. Times are in microseconds.

pub table Activity | title: Str {
  working          | "Working"
  starved          | "Starved"
  blocked          | "Blocked"
  changing_over    | "Changeover"
  broken           | "Broken"
}

pub type Timesheet {
  pub readonly counts_from: Int,  // Earlier time is warm-up.
  pub readonly activity: Activity = :starved,
  pub readonly since: Int = 0,
  pub readonly spent: [Int; 5] = [0; 5],  // for each Activity, up to `since`
}
  // Every moment after the warm-up is counted exactly once.
  claim @spent.sum() == max(@since - @counts_from, 0)
  claim every time in @spent { time >= 0 }

pub fn Timesheet.new(counts_from: Int) -> Timesheet {
  require counts_from >= 0

  Timesheet { counts_from }
}

// Charges the time until now to the current activity, and begins the next.
pub fn Timesheet.begin(edit self, next: Activity, now: Int) {
  require now >= @since
  claim @activity == next and @since == now and @counts_from == old @counts_from
  claim every other: Activity {
    if other != old @activity { @time_spent(other) == (old self).time_spent(other) }
  }

  @spent[Int(@activity)] += max(now, @counts_from) - max(@since, @counts_from)
  @activity = next
  @since = now
}

// Charges the time until the end of the shift.
pub fn Timesheet.close(edit self, end: Int) {
  require end >= @since and end >= @counts_from
  claim @spent.sum() == end - old @counts_from

  @begin(@activity, end)
}

pub fn Timesheet.time_spent(self, activity: Activity) -> Int { @spent[Int(activity)] }

test "time goes to what the station was doing, and the warm-up isn't counted" {
  var sheet = Timesheet(10)
  sheet.begin(:broken, 2)
  sheet.begin(:working, 8)
  sheet.begin(:blocked, 15)
  sheet.begin(:working, 18)
  sheet.close(30)
  expect Activity.all.map(activity => sheet.time_spent(activity)) == [17, 0, 3, 0, 0]
}
