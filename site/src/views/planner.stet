// The screen where the hall is laid out.
import ./board { Board }
import ./check_picker { CheckPicker }
import ./inspector { Inspector }
import ./results { Results }
import ./shapes { band_meters }
import ./toolbar { Toolbar }

pub view Planner() {
  <div class="planner">
    <div class="desk">
      <Toolbar/>
      <Board/>
      <Legend/>
      <CheckPicker/>
    </div>
    <aside>
      <Inspector/>
      <Results/>
    </aside>
  </div>
}

pub view Legend() {
  <ul class="legend">
    <li><i class="bands"></i>"Nearest exit, paler every {band_meters} m"</li>
    <li><i class="hatched"></i>"Dead end"</li>
    <li><i class="red"></i>"Breaks a limit"</li>
    <li><i></i>"A square is 1 m"</li>
  </ul>
}
