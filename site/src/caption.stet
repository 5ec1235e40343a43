// The line of words and figures under the tank.
import ./narrator
import ./remarks
import ./show

pub view Caption() {
  live figures = remarks.census(show.keeper.survey, show.tank)

  <div class="caption">
    <p class="remark" role="status">{narrator.remark}</p>
    <ul class="census" aria-label="In the tank">
      for i, figure in @figures key i { <li>{figure}</li> }
    </ul>
  </div>
}
