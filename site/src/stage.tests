// Runs a tank and its keeper without a page. This is the tests' one copy of `show.step` and
// `show.start_from_top`, and show.tests checks that it agrees with them.
import ./keeper { Keeper }
import ./lead_in
import ./remarks
import ./sketch { cells_where }
import ./tank { Tank }

pub data Stage { tank: Tank, keeper: Keeper = Keeper(), is_seeding: Bool = true }

// The stage for a tank that has its drawing already.
pub fn Stage.of(take tank: Tank, is_seeding: Bool = true) -> Stage {
  var stage = Stage { tank, is_seeding }
  stage.survey()
  stage
}

// Call this whenever the drawing or the count of rest has changed.
pub fn Stage.survey(edit self) { @keeper.look_again(@tank) }

// Returns the beacons that flashed.
pub fn Stage.step(edit self) -> List<Int> {
  @tank.step()
  flashed = @tank.flash_beacons()
  if @is_seeding { @keeper.tend(edit @tank) }
  flashed
}

// Returns how many steps the show has to wait.
pub fn Stage.start_from_top(edit self) -> Int {
  seeded = if @is_seeding { @keeper.survey.seed_cells() } else { [] }
  @tank.start_from_top(lead_in.first_needs(@tank, seeded))
  @keeper.start_from_top()
  _ = @tank.flash_beacons()
  -@tank.count()
}

pub fn Stage.play(edit self, steps: Int) {
  for _ in 0..steps { _ = @step() }
}

// Plays, and returns the cells that are lit at first and after each step.
pub fn Stage.record(edit self, steps: Int) -> List<List<Int>> {
  var show: List<List<Int>> = [@lit_cells()]
  for _ in 0..steps {
    @play(1)
    show.push(@lit_cells())
  }

  show
}

fn Stage.lit_cells(self) -> List<Int> { cells_where(@tank, cell => @tank.is_lit(cell)) }

// The figures that the page would have under the tank.
pub fn Stage.figures(self) -> List<Text> { remarks.census(@keeper.survey, @tank) }

// Whether every loop and patch has a pulse.
pub fn Stage.is_all_circling(self) -> Bool {
  (@keeper.survey.loops + @keeper.survey.patches).all(site => site.has_pulse(@tank))
}
