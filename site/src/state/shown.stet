// Which check is on the screen.
import ../rules/hall { Letter }
import ./document

var closed: Letter? = none

pub live review = document.review
pub live check = @review.with_closed(@closed)

pub fn close(letter: Letter?) { @closed = letter }
