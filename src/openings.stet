// Shortlists the plots that a crop could have if one of a season's plantings were dug up.
//
// The search for a move asks that of each planting in turn, so an answer mustn't take a pass over
// the field. One survey finds a rival that's too close to each free plot, and digging up any other
// planting can't open that plot. A shortlist may hold a plot that isn't safe, but has all that are.
import ./field { Cage, Field, Plot, SquareMeters }
import ./layout { Layout, Placed, position_among }
import ./planting { Crop, Day, Flowering }

// What has been learned of one layout. It starts empty, since many searches have nothing to move.
pub type Openings {
  plot_positions: Map<Text, Size>,
  surveys: Map<(Size, SquareMeters?), List<Survey>>,  // by species, and by the cage's area
}

// Sorts out the free plots that fit a crop and its cage, by their positions in the field's list.
data Survey {
  crop: Crop,
  is_caged: Bool,
  rivals: List<Placed>,
  open: List<Size>,
  closed_by: Map<Size, List<Size>>,  // by the position of one planting that's too close

  // Of the rivals' days in flower.
  latest_first: Day,
  earliest_last: Day,
}

// How many rivals on each side of a plot are tried before it's shortlisted. It only affects speed.
const neighbors = 16

pub fn Openings.new() -> Openings { Openings { plot_positions: Map(), surveys: Map() } }

// The best plot comes first. `without` is the position of the planting that's dug up.
pub fn Openings.shortlist(
  edit self,
  layout: Layout,
  crop: Crop,
  cage: Cage?,
  without: Size,
) -> List<read Plot> {
  claim every plot in result { layout.field.plots.has(plot) and crop.fits_on(plot, cage) }

  plots = layout.field.plots
  vacated = @position_of(layout.field, layout.plantings[without].spot.plot)
  survey = @survey_for(layout, crop, cage)

  var shortlist = List<read Plot>()
  for i in survey.open_without(layout, without, vacated) {
    if crop.fits_on(plots[i], cage) { shortlist.push(plots[i]) }
  }

  shortlist
}

// Makes a survey only if no earlier one will do.
fn Openings.survey_for(edit self, layout: Layout, crop: Crop, cage: Cage?) -> edit Survey {
  edit surveys = @surveys.get_or_insert((crop.species, cage?.area), [])
  at = surveys.find_where(each => each.serves(crop)) else surveys.size
  if at == surveys.size { surveys.push(Survey(layout, crop, cage)) }
  surveys[at]
}

fn Openings.position_of(edit self, field: Field, plot: Plot) -> Size {
  if @plot_positions.is_empty() {
    for i, each in field.plots { @plot_positions[each.name] = i }
  }

  @plot_positions.get(plot.name) else panic("a planting is on one of the field's plots")
}

fn Survey.new(layout: Layout, crop: Crop, cage: Cage?) -> Survey {
  is_caged = cage is not none
  rivals = layout.rivals_of(crop, is_caged)
  var open = List<Size>(), closed_by = Map<Size, List<Size>>()
  for i, plot in layout.field.plots {
    if not layout.is_free(i) or not crop.fits_on(plot, cage) { continue }
    match layout.find_too_close(rivals, crop, plot, is_caged) {
      some(rival) => closed_by.get_or_insert(rival, []).push(i)
      none => open.push(i)
    }
  }

  days = rivals.map(rival => layout.plantings[rival.at].crop.flowering)
  latest_first = days.map(each => each.first).max() else 1
  earliest_last = days.map(each => each.last).min() else 365
  Survey { crop, is_caged, rivals, open, closed_by, latest_first, earliest_last }
}

// Samples of one species often differ only in their flowering days, and one may then borrow the
// other's survey. It has to flower along with each of the survey's rivals, so that every plot which
// they close is closed to it too. Otherwise a shortlist could miss a safe plot.
//
// A survey with open plots isn't lent, but that's only for speed. The borrower may have other
// rivals as well, and every shortlist would then hold open plots that it can't use.
fn Survey.serves(self, crop: Crop) -> Bool {
  crop == @crop
    or (@open.is_empty()
      and @overlaps_every_rival(crop.flowering)
      and crop == Crop { ..@crop, flowering: crop.flowering })
}

fn Survey.overlaps_every_rival(self, days: Flowering) -> Bool {
  days.first <= @earliest_last and @latest_first <= days.last
}

// Returns the positions of the plots that may be open once the planting at `without` is dug up, in
// order. Digging it up can only open the plot that it leaves, `vacated`, and those that it closed.
fn Survey.open_without(self, layout: Layout, without: Size, vacated: Size) -> List<Size> {
  var freed: List<Size> = [vacated]
  if @closed_by.get(without) is some(closed) { freed.extend(closed) }
  freed.retain(i => @looks_clear(layout, layout.field.plots[i], without))
  (@open + freed).sorted()
}

// Rules out nearly every plot that a second rival is too close to, without trying all the rivals.
fn Survey.looks_clear(self, layout: Layout, plot: Plot, without: Size) -> Bool {
  first = max(position_among(@rivals, plot) - neighbors, 0)
  @rivals[first..].first_items(2 * neighbors).all(rival => {
    rival.at == without or @crop.is_isolated(plot, @is_caged, layout.plantings[rival.at])
  })
}
