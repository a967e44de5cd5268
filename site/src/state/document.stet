// The plan, which is saved in the browser, and its review.
import storage
import ../rules/review { Review }
import ../rules/sample { sample_plan }

live saved = storage.slot("plan", sample_plan())

pub live plan = @saved.value
pub live review = Review(@plan)
