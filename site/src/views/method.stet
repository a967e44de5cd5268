// What the figures mean, for the organizer and for the venue.
pub view Method() {
  <ul>
    <li>
      <b>"Walks "</b>
      "go from square to square, straight or diagonally, and never through a booth or across its corner. "
      "A booth's walk starts at its edge, on the side with the shortest way out."
    </li>
    <li>
      <b>"The crowd "</b>
      "is spread evenly over the open floor, and everyone goes to the nearest open exit. "
      "A tie goes to the earlier letter."
    </li>
    <li>
      <b>"A dead end "</b>
      "is floor that one rope across one aisle would shut off from every open exit. "
      "Its length is the walk from its far end back to its mouth, round any pillars."
    </li>
    <li>
      <b>"A pillar "</b>
      "is an obstacle of at most 2 m each way that touches no wall, booth or other obstacle, even at a corner. "
      "Dead ends are found as if there were no pillars, so an opening is measured across any pillar in it. "
      "Anything else that splits an opening makes two ways out of it, however close together they are."
    </li>
    <li>
      <b>"Aisles and floor to keep clear "</b>
      "are drawn by the organizer, and no booth may stand on them. Every check takes them for ordinary floor."
    </li>
    <li>
      <b>"An exit's approach "</b>
      "is the floor in front of it, as wide as its doors and as deep as the limit. "
      "A booth there is trouble, but an obstacle isn't."
    </li>
    <li>
      <b>"With an exit closed, "</b>
      "the limits on walks, dead ends and doors are checked again. "
      "Narrow aisles and booths in front of exits don't change, so they're marked only with all exits open."
    </li>
    <li>
      <b>"Exits "</b>
      "are closed one at a time, even if they touch. The page doesn't check how far apart exits are. "
      "An exit counts all its doors, however narrow the way to them."
    </li>
  </ul>
  <p class="muted">
    "This is a planning aid. It doesn't model queues or smoke, and it isn't the venue's approval."
  </p>
}
