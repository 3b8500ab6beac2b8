// Writes a plan for the curator to read.
import unicode { Align }
import ./bank { Sample }
import ./calendar { Calendar }
import ./field { no_cage }
import ./outlook { Cause, Outlook }
import ./plan { Booking, Entry, Obstacle, Plan }
import ./planting { Planting }
import ./retest { RetestYears, retests }
import ./sowing { Germination }

table describe_cause(cause: Cause) -> Str {
  :germination => "germination"
  :seed_count  => "seed count"
}

table describe_obstacle(obstacle: Obstacle) -> Str {
  :no_spare_seed => "no seed above the reserve"
  :too_weak      => "the spare seed wouldn't give one plant"
  :no_plot       => "no plot is large enough"
  :no_room       => "more urgent samples take the room"
}

pub fn as_text(plan: Plan, retest_after: RetestYears? = none) -> Text {
  var sections: List<Text> = [summary(plan)]
  for season, rows in second_year_rows(plan) {
    if season < plan.calendar.season_count() { sections.push(season_section(plan, season)) }
    if not rows.is_empty() { sections.push(second_year_section(season, rows)) }
  }

  sections.push(late_section(plan))
  if plan.entries.any(entry => entry.fate is :not_due) { sections.push(not_due_section(plan)) }
  if not plan.untested.is_empty() { sections.push(untested_section(plan)) }
  if retest_after is some(years) { sections.push(retest_section(plan, years)) }
  sections.join("\n")
}

fn summary(plan: Plan) -> Text {
  total = plan.entries.size + plan.untested.size + plan.growing.size
  late = plan.entries.count(entry => entry.is_late(plan.calendar))
  not_due = plan.entries.count(entry => entry.fate is :not_due)
  in_time = plan.entries.size - late - not_due
  growing = if plan.growing.is_empty() { "" } else { ", {plan.growing.size.with_commas()} growing" }
  "{total.with_noun("sample", "samples")}: {in_time.with_commas()} sown in time, {late.with_commas()} too late, "
    + "{not_due.with_commas()} not due, {plan.untested.size.with_commas()} untested{growing}\n"
}

fn season_section(plan: Plan, season: Size) -> Text {
  var rows = List<List<Text>>()
  for entry in plan.entries {
    if entry.fate is :sown(booking) and booking.season == season {
      rows.push(booking_row(entry, booking, plan.calendar))
    }
  }

  section(
    "Season {season + 1}, from {plan.calendar.sowing_date(season)}",
    ["Sample", "Species", "Plot", "Cage", "Germ.", "Seeds", "Plants", "Flowers", "Due", "Notes"],
    [:left, :left, :left, :left, :right, :right, :right],
    rows,
  )
}

fn booking_row(entry: Entry, booking: Booking, calendar: Calendar) -> List<Text> {
  sample = entry.outlook.sample
  var notes = List<Text>()
  if entry.is_late(calendar) { notes.push("late") }
  if booking.sowing.is_short { notes.push("short of {sample.stand.plants} plants") }
  if sample.crop.life_cycle is :biennial { notes.push("biennial") }

  [
    sample.name,
    sample.species,
    booking.planting.spot.plot.name,
    booking.planting.spot.cage?.name else no_cage,
    percent(booking.sowing.germination),
    "{booking.sowing.seeds}",
    "{booking.sowing.expected_plants}",
    flowering_dates(booking.planting, calendar, booking.flowering_season()),
    due(entry.outlook, calendar),
    notes.join(", "),
  ]
}

fn flowering_dates(planting: Planting, calendar: Calendar, season: Size) -> Text {
  days = planting.crop.flowering
  "{calendar.date_in(season, days.first)} to {calendar.date_in(season, days.last)}"
}

// Returns the rows of the biennials that flower in each season, and in the one after the plan.
fn second_year_rows(plan: Plan) -> List<List<List<Text>>> {
  var seasons = List.filled(plan.calendar.season_count() + 1, List<List<Text>>())
  for each in plan.growing {
    seasons[0].push(second_year_row(each.sample, each.planting(), plan.calendar, 0))
  }

  for entry in plan.entries {
    if entry.fate is :sown(booking) and booking.planting.crop.life_cycle is :biennial {
      season = booking.flowering_season()
      row = second_year_row(entry.outlook.sample, booking.planting, plan.calendar, season)
      seasons[season].push(row)
    }
  }

  seasons
}

fn second_year_row(
  sample: Sample,
  planting: Planting,
  calendar: Calendar,
  season: Size,
) -> List<Text> {
  [
    sample.name,
    sample.species,
    planting.spot.plot.name,
    planting.spot.cage?.name else no_cage,
    flowering_dates(planting, calendar, season),
  ]
}

fn second_year_section(season: Size, rows: [List<Text>]) -> Text {
  section(
    "Second-year plants in season {season + 1}",
    ["Sample", "Species", "Plot", "Cage", "Flowers"],
    [],
    rows.sorted_by(row => row[0][..]),
  )
}

fn late_section(plan: Plan) -> Text {
  rows = plan.entries.filter_map(entry => {
    if not entry.is_late(plan.calendar) { return none }
    var row = outlook_row(entry.outlook, plan.calendar)
    match entry.fate {
      :sown(booking) => row.push("sown in season {booking.season + 1}")
      :unsown(obstacle) => row.push("not sown: {describe_obstacle(obstacle)}")
      :not_due => panic("a late sample is due")
    }

    row
  })

  section("Reached too late", outlook_header + ["Outcome"], [:left, :left, :right], rows)
}

fn not_due_section(plan: Plan) -> Text {
  rows = plan.entries.filter_map(entry => {
    if entry.fate is :not_due { outlook_row(entry.outlook, plan.calendar) } else { none }
  })

  section("Not due in these seasons", outlook_header, [:left, :left, :right], rows)
}

fn untested_section(plan: Plan) -> Text {
  rows = plan.untested
    .sorted_by(sample => sample.name[..])
    .map(sample => copy [sample.name, sample.species][..])
  section("Untested, and so not planned", ["Sample", "Species"], [], rows)
}

fn retest_section(plan: Plan, years: RetestYears) -> Text {
  rows = retests(plan, years).map(each => {
    sample = plan.entries[each.rank].outlook.sample
    copy [sample.name, sample.species, "{each.last_test}", "{each.seeds}"][..]
  })

  section(
    "Retest before season 1",
    ["Sample", "Species", "Last test", "Seeds"],
    [:left, :left, :left, :right],
    rows,
  )
}

const outlook_header: List<Text> = ["Sample", "Species", "Germ.", "Due", "Limited by"]

fn outlook_row(outlook: Outlook, calendar: Calendar) -> List<Text> {
  [
    outlook.sample.name,
    outlook.sample.species,
    percent(outlook.germination),
    due(outlook, calendar),
    describe_cause(outlook.cause),
  ]
}

fn section(
  title: Str,
  header: List<Text>,
  alignments: [Align],
  take rows: List<List<Text>>,
) -> Text {
  if rows.is_empty() { return "{title}\nNo samples\n" }
  rows.insert(0, header)
  "{title}\n{unicode.format_table(rows, alignments)}"
}

// Rounds down, so that a sample just under its threshold doesn't appear to meet it.
fn percent(germination: Germination) -> Text { "{germination / 100}.{germination / 10 % 10}%" }

fn due(outlook: Outlook, calendar: Calendar) -> Text {
  if outlook.days_left == 0 { return "already" }
  date = calendar.start().plus_days(outlook.days_left) else return "after 9999"
  "{date}"
}

// Everything above the table of retests is just what's printed without it.
pub proof fn retests_leave_the_plan_alone(plan: Plan, years: RetestYears) {
  claim if as_text(plan, years) returns longer
      and as_text(plan) returns plain
      and retest_section(plan, years) returns added {
    longer == plain + "\n" + added
  }
}
