import icons { Icon }
import ../rules/wording { check_title, trouble_count }
import ../state/shown

// A button for each check, which says how it came out and puts it on the plan.
pub view CheckPicker() {
  <div class="checks" role="group" aria-label="Checks">
    for check in shown.review.checks key check_title(check.closed) {
      is_clear = check.trouble.is_empty()
      <button
        aria-pressed={check.closed == shown.check.closed}
        on.click={shown.close(check.closed)}
      >
        <b>{check_title(check.closed)}</b>
        <small class={if is_clear { "success" } else { "danger" }}>
          <Icon name={if is_clear { icons.check } else { icons.triangle_alert }}/>
          {trouble_count(check.trouble.size)}
        </small>
      </button>
    }
  </div>
}
