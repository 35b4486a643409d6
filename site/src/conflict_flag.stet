// Stays in view at the foot of the chart while the claims can't all be true. It's below the rows so
// that it can come and go during a drag without moving them.
import icons { Icon }
import ./conflict { Conflict }
import ./desk
import ./marker
import ./wording

pub view ConflictFlag(found: Conflict) {
  <div class="flag" role="alert">
    <Icon name={icons.triangle_alert}/>
    <p>
      <strong>{wording.conflict_title(found)}</strong>
      <span>{wording.conflict_detail(found, desk.ingredients, desk.claims, desk.main_list)}</span>
    </p>
    if desk.nearest_fitting_line is some(line) {
      <button class="small" on.click={marker.jump_to(line)}>"Move the line to fit"</button>
    }
  </div>
}
