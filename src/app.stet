// The state of the interface, and what the player can do to it.
import ./camp { Camp }
import ./clues { Clue }
import ./grid { Direction, Square }
import ./report { Ranking, Report }
import ./scout { Scout }
import ./weather { Quarter }
import ./world { Scenario, ValleyNumber, World }

// The last thing that there was to tell her.
pub type News =
  | arrived
  | found(List<Clue>)
  | found_nothing
  | walked_on
  | too_late_to_look
  | darkness

pub data Playback {
  site: Camp,
  scenario: Scenario = :tonight,
  quarter: Quarter = 0,
  is_paused: Bool = false,
  // Where she goes back to afterward, if she's watching from the report.
  returns_to: Morning? = none,
}

pub table Page | title: Str {
  night        | "Your night"
  spots        | "Other spots"
  clues        | "Clues"
  what_if      | "What if"
}

// A row in one of the spots page's two lists.
pub data SpotRow { ranking: Ranking = :same_night, index: Size = 0 }

pub data WhatIf {
  site: Camp,
  scenario: Scenario = :tonight,
  // Where Esc goes back to, if she came from the spots page.
  returns_to: SpotRow? = none,
}

// A page of the report, with what's selected on it.
pub type OpenPage = night | spots(SpotRow) | clues(index: Size) | what_if(WhatIf)

pub fn OpenPage.page(self) -> Page {
  match self {
    :night => :night
    :spots(_) => :spots
    :clues(_) => :clues
    :what_if(_) => :what_if
  }
}

pub data Morning { report: Frozen<Report>, open: OpenPage = :night }

pub type Stage =
  | scouting
  | placing_tent(cursor: Square)
  | placing_fire(tent: Square, cursor: Square)
  | night(Playback)
  | morning(Morning)

// The morning that she's in, or will come back to.
spec fn Stage.current_morning(self) -> Morning? {
  match self {
    :scouting | :placing_tent(_) | :placing_fire(_, _) => none
    :night(playback) => playback.returns_to
    :morning(morning) => morning
  }
}

spec fn Stage.report(self) -> Frozen<Report>? { @current_morning()?.report }

pub type App {
  pub readonly world: Frozen<World>,
  pub readonly scout: Scout,
  pub readonly stage: Stage = :scouting,
  pub readonly news: News = :arrived,
  pub shows_heights: Bool = false,
  pub shows_guide: Bool = false,
}
  // She only ever spends a night at a camp that the rules allow.
  claim match @stage {
    :scouting | :placing_tent(_) | :morning(_) => true
    :placing_fire(tent, _) => camp.can_pitch(@world.valley, @scout, tent)
    :night(playback) => playback.site.is_allowed(@world.valley, @scout)
  }
  claim if @stage.report() is some(written) {
    written.own.site.is_allowed(@world.valley, @scout)
      and (every spot in written.spots { spot.site.is_allowed(@world.valley, @scout) })
      and every spot in written.poorest_nights { spot.site.is_allowed(@world.valley, @scout) }
  }
  claim if @stage.current_morning() is some(morning) and morning.open is :what_if(what_if) {
    what_if.site.is_allowed(@world.valley, @scout)
  }
  // She's only told that a look found nothing while she stands where she made it.
  claim if @news is :found_nothing { @scout.looks.last() == @scout.at }
  // Nothing that she does changes the night, or gives her daylight back.
  claim every method {
    identical(@world, old @world) and @scout.daylight <= old @scout.daylight
  }
  // Once she has a report, nothing that she looks at or watches changes it or takes it away.
  claim every method {
    if (old @stage).report() is not none { @stage.report() == (old @stage).report() }
  }
  // After dark she goes nowhere and looks at nothing, so she finds nothing more.
  claim every method {
    if old @scout.daylight == 0 { identical(@scout, old @scout) }
  }

// Five digits at most, so that it's easy to pass on.
pub const last_random_valley = 99_999

pub fn random_valley() -> ValleyNumber { u32(1 + Random.below(last_random_valley)) }

pub fn App.new(number: ValleyNumber) -> App {
  invented = World.invent(number)
  App { scout: Scout.new(invented.valley.trailhead), world: Frozen.of(invented) }
}

pub fn App.seen_clues(self) -> List<Clue> { @world.clues.filter(clue => @scout.has_seen(clue)) }

// Tells her what a step or a look has turned up, and ends the hour if it's over.
fn App.take_stock(edit self, known: [Clue]) {
  fresh = @seen_clues().filter(clue => not known.has(clue))
  if @scout.is_dark() {
    @news = :darkness
    @make_camp()
  }

  if not fresh.is_empty() { @news = :found(fresh) }
}

pub fn App.walk(edit self, direction: Direction) {
  (known, from) = (@seen_clues(), @scout.at)
  @scout.walk(@world.valley, direction)
  if @news is :found_nothing and @scout.at != from { @news = :walked_on }
  @take_stock(known)
}

pub fn App.look(edit self) {
  known = @seen_clues()
  @news = if @scout.look() { :found_nothing } else { :too_late_to_look }
  @take_stock(known)
}

pub fn App.make_camp(edit self) {
  if @stage is :scouting { @stage = :placing_tent(@scout.at) }
}

pub fn App.move_cursor(edit self, direction: Direction) {
  @stage = match @stage {
    :placing_tent(cursor) => :placing_tent(cursor.toward(direction) else cursor)
    :placing_fire(tent, cursor) => :placing_fire(tent, cursor.toward(direction) else cursor)
    else => return
  }
}

// Why the tent or the fire can't go where the cursor is.
pub fn App.refusal(self) -> camp.Refusal? {
  match @stage {
    :placing_tent(cursor) => camp.tent_refusal(@world.valley, @scout, cursor)
    :placing_fire(tent, cursor) => camp.fire_refusal(@world.valley, tent, cursor)
    else => none
  }
}

pub fn App.place(edit self) {
  // Whatever the rules allow is accepted, and goes where the cursor is.
  claim if old @stage is :placing_tent(tent) and camp.can_pitch(@world.valley, @scout, tent) {
    @stage is :placing_fire(pitched, _) and pitched == tent
  }

  claim if old @stage is :placing_fire(tent, fire) and camp.can_light(@world.valley, tent, fire) {
    @stage is :night(playback) and playback.site == Camp { tent, fire }
  }

  if @refusal() is not none { return }
  match @stage {
    :placing_tent(tent) => @stage = :placing_fire(tent, tent)
    :placing_fire(tent, fire) => @turn_in(Camp { tent, fire })
    else => {}
  }
}

pub fn App.do_without_fire(edit self) {
  if @stage is :placing_fire(tent, _) { @turn_in(Camp { tent, fire: none }) }
}

pub fn App.go_back(edit self) {
  match @stage {
    :placing_tent(_) if not @scout.is_dark() => @stage = :scouting
    :placing_fire(tent, _) => @stage = :placing_tent(tent)
    :morning(morning) if morning.open is :what_if(what_if) and what_if.returns_to is some(row) =>
      @stage = :morning(Morning { ..morning, open: :spots(row) })
    else => {}
  }
}

fn App.turn_in(edit self, site: Camp) {
  proved require @stage is :placing_fire(_, _) and site.is_allowed(@world.valley, @scout)

  @stage = :night(Playback { site })
}

pub fn App.pass_quarter(edit self) {
  :night(playback) = @stage else return
  quarter = Quarter.of(playback.quarter + 1) else return @wake()
  @stage = :night(Playback { ..playback, quarter })
}

pub fn App.toggle_pause(edit self) {
  if edit @stage is :night(playback) { playback.is_paused = not playback.is_paused }
}

// Pauses, and moves this many quarters if the night is that long.
pub fn App.step_night(edit self, quarters: Int) {
  if edit @stage is :night(playback) {
    playback.quarter = Quarter.of(playback.quarter + quarters) else playback.quarter
    playback.is_paused = true
  }
}

pub fn App.wake(edit self) {
  // The report is about this night, her own walk and the camp that she slept at.
  claim if old @stage is :night(playback) and playback.returns_to is none {
    @stage is :morning(morning) and morning.report == Report.write(@world, @scout, playback.site)
  }

  claim if old @stage is :night(playback) and playback.returns_to is some(morning) {
    @stage == :morning(morning)
  }

  :night(playback) = @stage else return
  morning = playback.returns_to
    else Morning { report: Frozen.of(Report.write(@world, @scout, playback.site)) }
  @stage = :morning(morning)
}

// Plays the night that's selected on the what-if page, or from any other page her own.
pub fn App.watch(edit self) {
  :morning(morning) = @stage else return
  playback = if morning.open is :what_if(what_if) {
    Playback { site: what_if.site, scenario: what_if.scenario, returns_to: morning }
  } else {
    Playback { site: morning.report.own.site, returns_to: Morning { report: morning.report } }
  }

  @stage = :night(playback)
}

// Opens a page at the top of its list. The what-if page is then about her own camp.
pub fn App.open_page(edit self, page: Page) {
  if edit @stage is :morning(morning) {
    morning.open = match page {
      :night => :night
      :spots => :spots(SpotRow {})
      :clues => :clues(0)
      :what_if => :what_if(WhatIf { site: morning.report.own.site })
    }
  }
}

// Shows the spots page's other list, with the same spot selected.
pub fn App.switch_ranking(edit self) {
  claim if old @stage is :morning(before) and before.open is :spots(row) {
    @stage is :morning(after)
      and after.open is :spots(new_row)
      and new_row.ranking != row.ranking
      and after.report.ranked(new_row.ranking)[new_row.index].site
        == before.report.ranked(row.ranking)[row.index].site
  } else {
    identical(self, old self)
  }

  if edit @stage is :morning(morning) and morning.open is :spots(row) {
    site = morning.report.ranked(row.ranking)[row.index].site
    ranking: Ranking = if row.ranking is :same_night { :poorest_night } else { :same_night }
    index = morning.report.ranked(ranking).find_where(spot => spot.site == site)
      else panic("both lists have the same spots")
    morning.open = :spots(SpotRow { ranking, index })
  }
}

// Opens the what-if page for the selected spot, on the night that its row is about.
pub fn App.open_spot(edit self) {
  claim if old @stage is :morning(before) and before.open is :spots(row) {
    spot = before.report.ranked(row.ranking)[row.index]
    @stage is :morning(after)
      and after.open is :what_if(what_if)
      and what_if == WhatIf { site: spot.site, scenario: spot.scenario, returns_to: row }
  }

  if edit @stage is :morning(morning) and morning.open is :spots(row) {
    spot = morning.report.ranked(row.ranking)[row.index]
    morning.open = :what_if(WhatIf { site: spot.site, scenario: spot.scenario, returns_to: row })
  }
}

pub fn App.turn_page(edit self, count: Int) {
  :morning(morning) = @stage else return
  @open_page(Page.all[(Int(morning.open.page()) + count).floor_mod(Page.all.size)])
}

pub fn App.select_spot(edit self, index: Size) {
  if edit @stage is :morning(morning) and edit morning.open is :spots(row) { row.index = index }
}

pub fn App.select_clue(edit self, index: Size) {
  if edit @stage is :morning(morning) and morning.open is :clues(_) { morning.open = :clues(index) }
}

pub fn App.select_night(edit self, scenario: Scenario) {
  if edit @stage is :morning(morning) and edit morning.open is :what_if(what_if) {
    what_if.scenario = scenario
  }
}
