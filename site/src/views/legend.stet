import ./shapes { band_meters }

pub view Legend(shows_route: Bool = false) {
  <ul class="legend">
    <li><i class="bands"></i>"Nearest exit, fainter every {band_meters} m"</li>
    <li><i class="aisle"></i>"Aisle"</li>
    <li><i class="stippled"></i>"Keep clear"</li>
    <li><i class="approach"></i>"Exit's approach"</li>
    <li><i class="hatched"></i>"Dead end"</li>
    <li><i class="red"></i>"Breaks a limit"</li>
    if shows_route { <li><i class="dotted"></i>"Way out"</li> }
    <li><i></i>"A square is 1 m"</li>
  </ul>
}
