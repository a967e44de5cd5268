// What the check on the screen found.
import ../rules/hall { Exit }
import ../rules/impact { load_change }
import ../rules/limits { Limits }
import ../rules/trouble { Trouble }
import ../rules/wording { check_title, detail, headline, meters_or_none, signed }
import ../state/shown
import ./impact_card { ImpactCard }

pub view Results() {
  live plan = shown.review.survey.plan

  outcome = shown.check.outcome

  <section>
    <h2>{check_title(shown.check.closed)}</h2>
    <dl class="figures">
      walk = outcome.longest_walk?.length
      dead_end = outcome.longest_dead_end()
      <Figure
        label="Longest walk"
        value={meters_or_none(walk)}
        is_over={@plan.limits.is_long_walk(walk else 0)}
      />
      <Figure
        label="Longest dead end"
        value={meters_or_none(dead_end)}
        is_over={@plan.limits.is_long_dead_end(dead_end else 0)}
      />
      <Figure
        label="People cut off"
        value={outcome.loads.cut_off.with_commas()}
        is_over={outcome.loads.cut_off > 0}
      />
    </dl>
  </section>
  <section>
    <h2>"People at each exit"</h2>
    if @plan.exits.is_empty() {
      <p class="muted">"There are no exits yet. Draw one along a wall."</p>
    }
    for position, exit in @plan.exits {
      <ExitLoad
        exit={exit}
        load={outcome.loads.by_exit[position]}
        capacity={@plan.limits.capacity(exit)}
      />
    }
  </section>
  <ImpactCard/>
  <section>
    <h2>"Trouble spots"</h2>
    <TroubleList trouble={shown.check.trouble} limits={@plan.limits}/>
  </section>
}

view Figure(label: Str, value: Str, is_over: Bool) {
  <div><dt>{label}</dt><dd class.danger={is_over}>{value}</dd></div>
}

view ExitLoad(exit: Exit, load: Int, capacity: Int) {
  live change = shown.baseline.map(
    before => load_change(before, shown.review, shown.check.closed, exit.letter)
  ) else 0

  <div class="exit-load" class.over={load > capacity} data-exit={exit.letter}>
    <b class="letter">{exit.letter.capital()}</b>
    <div class="bar"><div style.width="{min(load * 100 / capacity, 100)}%"></div></div>
    <span class="count">
      if shown.check.closed == exit.letter {
        "closed"
      } else {
        "{load.with_commas()} of {capacity.with_commas()}"
      }
    </span>
    <span class="change">
      if @change != 0 { {signed(@change)} }
    </span>
  </div>
}

pub view TroubleList(trouble: [Trouble], limits: Limits) {
  if trouble.is_empty() {
    <p class="success">"This check is within all the limits."</p>
  }
  <ol class="trouble">
    for i, spot in trouble key i {
      <li>
        <span class="pin-number">"{i + 1}"</span>
        <div><b>{headline(spot.problem)}</b><small>{detail(spot.problem, limits)}</small></div>
      </li>
    }
  </ol>
}
