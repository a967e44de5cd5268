// The screen where the hall is laid out.
import widgets/tabs
import ./board { Board }
import ./check_picker { CheckPicker }
import ./inspector { Inspector }
import ./results { Results }
import ./shapes { band_meters }
import ./toolbar { Toolbar }
import ./venue_form { VenueForm }

table Panel | label: Str {
  results   | "Results"
  venue     | "Hall and limits"
}

var panel = Panel.results

pub view Planner() {
  <div class="planner">
    <div class="desk">
      <Toolbar/>
      <Board/>
      <Legend/>
      <CheckPicker/>
    </div>
    <aside>
      <Inspector/>
      <tabs.Tabs
        id="panels"
        aria-label="Panels"
        items={Panel.all}
        selected={@panel}
        on.select={@panel = value}
      >
        view label(item) { {item.label} }
      </tabs.Tabs>
      <tabs.Panel id="panels" class="panel">
        match @panel {
          :results => <Results/>
          :venue => <VenueForm/>
        }
      </tabs.Panel>
    </aside>
  </div>
}

pub view Legend() {
  <ul class="legend">
    <li><i class="bands"></i>"Nearest exit, fainter every {band_meters} m"</li>
    <li><i class="hatched"></i>"Dead end"</li>
    <li><i class="red"></i>"Breaks a limit"</li>
    <li><i class="dotted"></i>"Way out"</li>
    <li><i></i>"A square is 1 m"</li>
  </ul>
}
