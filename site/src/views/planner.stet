// The screen where the hall is laid out.
import widgets/tabs
import ./board { Board }
import ./check_picker { CheckPicker }
import ./inspector { Inspector }
import ./legend { Legend }
import ./results { Results }
import ./toolbar { Toolbar }
import ./venue_form { VenueForm }

table Panel | label: Str {
  results   | "Results"
  venue     | "Hall and limits"
}

var panel = Panel.results

pub view Planner() {
  <div class="planner">
    <div class="desk">
      <Toolbar/>
      <Board/>
      <Legend shows_route={true}/>
      <CheckPicker/>
    </div>
    <aside>
      <Inspector/>
      <tabs.Tabs
        id="panels"
        aria-label="Panels"
        items={Panel.all}
        selected={@panel}
        on.select={@panel = value}
      >
        view label(item) { {item.label} }
      </tabs.Tabs>
      <tabs.Panel id="panels" class="panel">
        match @panel {
          :results => <Results/>
          :venue => <VenueForm/>
        }
      </tabs.Panel>
    </aside>
  </div>
}
