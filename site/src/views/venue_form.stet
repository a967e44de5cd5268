// The show, the hall and the venue's limits. An entry takes effect at Enter or on leaving its
// field.
import ../rules/hall { Hall }
import ../rules/limits { Limits }
import ../state/document

pub view VenueForm() {
  live plan = document.plan

  <section>
    <h2>"The show"</h2>
    <label class="inline">
      "Title" <input value={@plan.title} on.change={document.make(:set_title(value))}/>
    </label>
    <label class="inline">
      "Visitors at once"
      <input type="number" value={@plan.visitors} on.change={document.make(:set_visitors(value))}/>
    </label>
    <label class="inline">
      "Hall width (m)"
      <input
        type="number"
        value={@plan.hall.width}
        on.change={document.make(:resize(Hall { ..@plan.hall, width: value }))}
      />
    </label>
    <label class="inline">
      "Hall depth (m)"
      <input
        type="number"
        value={@plan.hall.depth}
        on.change={document.make(:resize(Hall { ..@plan.hall, depth: value }))}
      />
    </label>
  </section>
  <LimitFields/>
}

view LimitFields() {
  live limits = document.plan.limits

  fn set(next: Limits) { document.make(:set_limits(next)) }

  <section>
    <h2>"The venue's limits"</h2>
    <p class="muted">
      "The figures that you start with are only examples. Ask your venue for its own."
    </p>
    <label class="inline">
      "Longest walk (m)"
      <input type="number" value={@limits.walk} on.change={set(Limits { ..@limits, walk: value })}/>
    </label>
    <label class="inline">
      "Longest dead end (m)"
      <input
        type="number"
        value={@limits.dead_end}
        on.change={set(Limits { ..@limits, dead_end: value })}
      />
    </label>
    <label class="inline">
      "People per 1 m door"
      <input
        type="number"
        value={@limits.people_per_door}
        on.change={set(Limits { ..@limits, people_per_door: value })}
      />
    </label>
    <label class="inline">
      "Narrowest aisle (m)"
      <input
        type="number"
        value={@limits.narrowest_aisle}
        on.change={set(Limits { ..@limits, narrowest_aisle: value })}
      />
    </label>
    <label class="inline">
      "Clear in front of exits (m)"
      <input
        type="number"
        value={@limits.clear_at_exits}
        on.change={set(Limits { ..@limits, clear_at_exits: value })}
      />
    </label>
    <label class="inline">
      "Widest dead end (m)"
      <input
        type="number"
        value={@limits.widest_mouth}
        on.change={set(Limits { ..@limits, widest_mouth: value })}
      />
    </label>
    <p class="muted">"A bay whose mouth is wider than that counts as open floor."</p>
  </section>
}
