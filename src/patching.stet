// Listing the leaks, and keeping them up to date while the forecaster patches them.
part of app

// Finding the leaks is too slow to do for every key, so they're kept with what they were found for.
pub data LeakSearch {
  drawn: Frozen<Sketch>,
  neighborhood: Area?,
  sea_level: Height,
  finding: Frozen<Finding>,
}

fn App.is_current(self, search: LeakSearch) -> Bool {
  search.drawn == @survey().sketch
    and search.neighborhood == @neighborhood
    and search.sea_level == @sea_level
}

// The flooding levels and the low spots follow from the history, and the trace from that and the
// neighborhood.
pub spec fn App.has_only_looked(self, before: App) -> Bool {
  identical(@history, before.history)
    and @neighborhood == before.neighborhood
    and @sea_level == before.sea_level
}

fn App.search_for_leaks(self) -> LeakSearch {
  if @shown_leaks is some(search) and @is_current(search) { return search }

  finding = Frozen.of(leaks.find(@survey(), @neighborhood, @sea_level))
  LeakSearch {
    drawn: @survey().sketch,
    neighborhood: @neighborhood,
    sea_level: @sea_level,
    finding,
  }
}

// Does nothing unless the leaks are shown, and are out of date.
pub fn App.follow_leaks(edit self) {
  claim @has_only_looked(old self)
  claim (@shown_leaks is none) == (old @shown_leaks is none)
  claim if @shown_leaks is some(search) { @is_current(search) }

  if @shown_leaks is not none { @shown_leaks = @search_for_leaks() }
}

// There are none while they're unknown, or aren't shown.
pub fn App.leaks(self) -> [Leak] {
  if @shown_leaks is some(search) and search.finding.value is :known(found) { found } else { [] }
}

pub fn App.list_leaks(edit self) {
  claim @has_only_looked(old self)

  if @sea_refusal("list the leaks") is some(reason) {
    @message = reason
    return
  }

  search = @search_for_leaks()
  if search.finding.value is :unknown(doubt) {
    @message = "Can't list the leaks: {doubt.reason}"
    return
  }

  @shown_leaks = search
  if @leaks().is_empty() {
    @message = "The neighborhood stays dry at {heights.text(@sea_level)}"
  } else {
    @listing = Listing { rows: :leaks }
  }
}

fn App.visit_leak(edit self, index: Size) {
  claim @has_only_looked(old self)

  @cursor = @leaks()[index].lowest.cell
}

pub fn App.clear_trace(edit self) { (@neighborhood, @shown_leaks) = (none, none) }
