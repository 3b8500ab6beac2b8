// Writes a plan for the curator to read.
import unicode { Align }
import ./bank { Sample }
import ./calendar { Calendar }
import ./field { no_cage }
import ./outlook { Cause, Outlook }
import ./plan { Booking, Entry, Obstacle, Plan }
import ./planting { Planting }
import ./retest { RetestYears, retests }
import ./sowing { Germination }

type Row = List<Text>

// What a season's table and a table of second-year plants both say of a planting.
data PlantingCells { sample: Text, species: Text, plot: Text, cage: Text, flowers: Text }

table describe_cause(cause: Cause) -> Str {
  :germination => "germination"
  :seed_count  => "seed count"
}

table describe_obstacle(obstacle: Obstacle) -> Str {
  :no_spare_seed => "no seed above the reserve"
  :too_weak      => "the spare seed wouldn't give one plant"
  :no_plot       => "no plot is large enough"
  :no_room       => "more urgent samples take the room"
}

pub fn as_text(plan: Plan, retest_after: RetestYears? = none) -> Text {
  var sections: List<Text> = [summary(plan)]
  for season, plants in second_year_plants(plan) {
    if season < plan.calendar.season_count() { sections.push(season_section(plan, season)) }
    if not plants.is_empty() { sections.push(second_year_section(season, plants)) }
  }

  sections.push(late_section(plan))
  if plan.entries.any(entry => entry.fate is :not_due) { sections.push(not_due_section(plan)) }
  if not plan.untested.is_empty() { sections.push(untested_section(plan)) }
  if retest_after is some(years) { sections.push(retest_section(plan, years)) }
  sections.join("\n")
}

fn summary(plan: Plan) -> Text {
  total = plan.entries.size + plan.untested.size + plan.growing.size
  late = plan.entries.count(entry => entry.is_late(plan.calendar))
  not_due = plan.entries.count(entry => entry.fate is :not_due)
  in_time = plan.entries.size - late - not_due
  growing = if plan.growing.is_empty() { "" } else { ", {plan.growing.size.with_commas()} growing" }
  "{total.with_noun("sample", "samples")}: {in_time.with_commas()} sown in time, {late.with_commas()} too late, "
    + "{not_due.with_commas()} not due, {plan.untested.size.with_commas()} untested{growing}\n"
}

fn season_section(plan: Plan, season: Size) -> Text {
  var rows = List<Row>()
  for entry in plan.entries {
    if entry.fate is :sown(booking) and booking.season == season {
      rows.push(booking_row(entry, booking, plan.calendar))
    }
  }

  section(
    "Season {season + 1}, from {plan.calendar.sowing_date(season)}",
    ["Sample", "Species", "Plot", "Cage", "Germ.", "Seeds", "Plants", "Flowers", "Due", "Notes"],
    [:left, :left, :left, :left, :right, :right, :right],
    rows,
  )
}

fn booking_row(entry: Entry, booking: Booking, calendar: Calendar) -> Row {
  sample = entry.outlook.sample
  var notes = List<Text>()
  if entry.is_late(calendar) { notes.push("late") }
  if booking.sowing.is_short { notes.push("short of {sample.stand.plants} plants") }
  if sample.crop.life_cycle is :biennial { notes.push("biennial") }

  cells = PlantingCells(sample, booking.planting, calendar, booking.flowering_season())
  [
    cells.sample,
    cells.species,
    cells.plot,
    cells.cage,
    percent(booking.sowing.germination),
    "{booking.sowing.seeds}",
    "{booking.sowing.expected_plants}",
    cells.flowers,
    due(entry.outlook, calendar),
    notes.join(", "),
  ]
}

// `season` is the one in which the planting flowers.
fn PlantingCells.new(
  sample: Sample,
  planting: Planting,
  calendar: Calendar,
  season: Size,
) -> PlantingCells {
  days = planting.crop.flowering
  PlantingCells {
    sample: sample.name,
    species: sample.species,
    plot: planting.spot.plot.name,
    cage: planting.spot.cage?.name else no_cage,
    flowers: "{calendar.date_in(season, days.first)} to {calendar.date_in(season, days.last)}",
  }
}

// Returns the biennials that flower in each season, and in the one after the plan.
fn second_year_plants(plan: Plan) -> List<List<PlantingCells>> {
  var seasons = List.filled(plan.calendar.season_count() + 1, List<PlantingCells>())
  for each in plan.growing {
    seasons[0].push(PlantingCells(each.sample, each.planting(), plan.calendar, 0))
  }

  for entry in plan.entries {
    if entry.fate is :sown(booking) and booking.planting.crop.life_cycle is :biennial {
      season = booking.flowering_season()
      cells = PlantingCells(entry.outlook.sample, booking.planting, plan.calendar, season)
      seasons[season].push(cells)
    }
  }

  seasons
}

fn second_year_section(season: Size, plants: [PlantingCells]) -> Text {
  section(
    "Second-year plants in season {season + 1}",
    ["Sample", "Species", "Plot", "Cage", "Flowers"],
    [],
    plants.sorted_by(each => each.sample[..]).map(second_year_row),
  )
}

fn second_year_row(cells: PlantingCells) -> Row {
  [cells.sample, cells.species, cells.plot, cells.cage, cells.flowers]
}

fn late_section(plan: Plan) -> Text {
  rows = plan.entries.filter_map(entry => {
    if not entry.is_late(plan.calendar) { return none }
    var row = outlook_row(entry.outlook, plan.calendar)
    match entry.fate {
      :sown(booking) => row.push("sown in season {booking.season + 1}")
      :unsown(obstacle) => row.push("not sown: {describe_obstacle(obstacle)}")
      :not_due => panic("a late sample is due")
    }

    row
  })

  section("Reached too late", outlook_header + ["Outcome"], [:left, :left, :right], rows)
}

fn not_due_section(plan: Plan) -> Text {
  rows = plan.entries.filter_map(entry => {
    if entry.fate is :not_due { outlook_row(entry.outlook, plan.calendar) } else { none }
  })

  section("Not due in these seasons", outlook_header, [:left, :left, :right], rows)
}

fn untested_section(plan: Plan) -> Text {
  rows = plan.untested
    .sorted_by(sample => sample.name[..])
    .map(sample => copy [sample.name, sample.species][..])
  section("Untested, and so not planned", ["Sample", "Species"], [], rows)
}

fn retest_section(plan: Plan, years: RetestYears) -> Text {
  rows = retests(plan, years).map(each => {
    sample = plan.entries[each.rank].outlook.sample
    copy [sample.name, sample.species, "{each.last_test}", "{each.seeds}"][..]
  })

  section(
    "Retest before season 1",
    ["Sample", "Species", "Last test", "Seeds"],
    [:left, :left, :left, :right],
    rows,
  )
}

const outlook_header: Row = ["Sample", "Species", "Germ.", "Due", "Limited by"]

fn outlook_row(outlook: Outlook, calendar: Calendar) -> Row {
  [
    outlook.sample.name,
    outlook.sample.species,
    percent(outlook.germination),
    due(outlook, calendar),
    describe_cause(outlook.cause),
  ]
}

fn section(title: Str, header: Row, alignments: [Align], take rows: List<Row>) -> Text {
  if rows.is_empty() { return "{title}\nNo samples\n" }
  rows.insert(0, header)
  "{title}\n{unicode.format_table(rows, alignments)}"
}

// Rounds down, so that a sample just under its threshold doesn't appear to meet it.
fn percent(germination: Germination) -> Text { "{germination / 100}.{germination / 10 % 10}%" }

fn due(outlook: Outlook, calendar: Calendar) -> Text {
  if outlook.days_left == 0 { return "already" }
  date = calendar.start().plus_days(outlook.days_left) else return "after 9999"
  "{date}"
}

// Everything above the table of retests is just what's printed without it.
pub proof fn retests_leave_the_plan_alone(plan: Plan, years: RetestYears) {
  claim if as_text(plan, years) returns longer
      and as_text(plan) returns plain
      and retest_section(plan, years) returns added {
    longer == plain + "\n" + added
  }
}
