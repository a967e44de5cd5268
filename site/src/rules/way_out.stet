// A booth's way out, and what's wrong with it.
import ./approaches { exits_blocked_by }
import ./hall { Letter }
import ./limits { Limits }
import ./plan { Piece }
import ./review { Review }
import ./walks { Walk }

// A walk is none where there's no way out. The next is the one to take if the nearest exit is
// closed.
pub data WayOut { walk: Walk?, next_walk: Walk?, faults: Faults }

// All that's wrong with a way out, and not just the gravest.
pub data Faults {
  walk: Excess = :within,
  next_walk: Excess = :within,
  is_on_dead_end: Bool = false,
  blocked_exits: List<Letter> = [],
}

// How a walk stands against the limit.
pub type Excess = within | over(centimeters: Int) | no_way_out

pub table Verdict     | label: Str {
  no_way_out          | "No way out"
  in_front_of_exit    | "In front of an exit"
  too_far             | "Too far"
  on_long_dead_end    | "On a long dead end"
  no_second_exit      | "No second exit"
  second_exit_too_far | "Second exit too far"
  ok                  | "OK"
}

// So a table sorts, searches and filters verdicts by the words that it shows.
pub Verdict is StandIn {
  fn stand_in(self) -> Text { @label }

  fn from_stand_in(take label: Text) -> Verdict? {
    Verdict.all.first_where(it => it.label == label)
  }
}

// Only closing a booth's own exit can lengthen its walk, so that's its worst case.
pub fn WayOut.new(review: Review, booth: Piece) -> WayOut {
  plan = review.survey.plan
  walk = review.survey.booth_walk(booth, none)
  next_walk = review.survey.booth_walk(booth, walk?.exit)
  faults = Faults {
    walk: excess_of(plan.limits, walk),
    next_walk: excess_of(plan.limits, next_walk),
    // Having no way out is worse than any dead end, so it counts as one.
    is_on_dead_end: walk is not some(it) or is_on_long_dead_end(review, booth, it),
    blocked_exits: exits_blocked_by(plan, booth.area),
  }

  WayOut { walk, next_walk, faults }
}

fn excess_of(limits: Limits, found: Walk?) -> Excess {
  walk = found else return :no_way_out
  if not limits.is_long_walk(walk.length) { return :within }
  :over(walk.length - limits.walk_in_centimeters())
}

// Every side that's as good as the walk's counts, or the answer would depend on how the hall is
// turned.
fn is_on_long_dead_end(review: Review, booth: Piece, walk: Walk) -> Bool {
  claim result == starts_on_long_dead_end(review, booth, walk.length)

  usual = review.checks[0].outcome
  booth.area.border()
    .any(side => review.is_in_long_dead_end(side) and usual.walk_at(side)?.length == walk.length)
}

pub spec fn starts_on_long_dead_end(review: Review, booth: Piece, length: Int) -> Bool {
  usual = review.checks[0].outcome
  any dead_end in usual.dead_ends {
    dead_end.length > review.survey.plan.limits.dead_end * 100 and any side in dead_end.squares {
      booth.area.is_beside(side) and usual.walk_at(side)?.length == length
    }
  }
}

// The gravest of them.
pub fn Faults.verdict(self) -> Verdict {
  claim (result == :ok) == (self == Faults {})

  if @walk is :no_way_out { return :no_way_out }
  if not @blocked_exits.is_empty() { return :in_front_of_exit }
  if @walk is :over(_) { return :too_far }
  if @is_on_dead_end { return :on_long_dead_end }
  match @next_walk {
    :no_way_out => :no_second_exit
    :over(_) => :second_exit_too_far
    :within => :ok
  }
}

// Whether any one of them is new or has grown, even if the rest are better.
pub fn Faults.is_worse_than(self, was: Faults) -> Bool {
  claim if was.verdict() == :ok { result == (@verdict() != :ok) }

  @walk.is_worse_than(was.walk)
    or @next_walk.is_worse_than(was.next_walk)
    or (@is_on_dead_end and not was.is_on_dead_end)
    or @blocked_exits.any(letter => not was.blocked_exits.has(letter))
}

fn Excess.is_worse_than(self, was: Excess) -> Bool {
  match (self, was) {
    (:within, _) | (_, :no_way_out) => false
    (:over(now), :over(before)) => now > before
    else => true
  }
}
