// A trade show's floor planner, which measures every walk to an exit.
import ./state/document
import ./views/drawing { Drawing }

view Page() {
  <main>
    <Drawing
      survey={document.review.survey}
      check={document.review.checks[0]}
      role="img"
      aria-label="Floor plan"
    />
  </main>
}
