// The rules for answers with several parts, worked out the slow way, by listing every tuple.
import ./masks { Row, Side, in_mask, product }

pub data Parts { sides: List<Side> }

pub fn holds_row(masks: Row, values: Row) -> Bool {
  every at, mask in masks { in_mask(mask, values[at]) }
}

// The leftmost part changes slowest.
pub fn Parts.allowed(self, masks: Row) -> List<Row> {
  product(List.filled_by(masks.size, at => @sides[at].members(masks[at])))
}

fn Parts.ruled_out(self, answer: Row, other: Row) -> List<Row> {
  @allowed(answer).filter(values => not holds_row(other, values))
}

fn Parts.sizes(self, masks: Row) -> List<Int> {
  List.filled_by(masks.size, at => @sides[at].members(masks[at]).size)
}

// An answer, and the real results that it has to hold.
pub data Trial { answer: Row, results: List<Row> }

pub fn Trial.first_escape(self) -> Row? {
  @results.first_where(values => not holds_row(@answer, values))
}

fn Parts.is_measured(self, trial: Trial) -> Bool {
  trial.first_escape() is none and not @allowed(trial.answer).is_empty()
}

fn Parts.tightest(self, trial: Trial) -> Row {
  List.filled_by(@sides.size, at => {
    (side, given) = (@sides[at], trial.answer[at])
    would_do = side.masks.filter(mask => {
      side.is_tighter(mask, given) and trial.results.all(values => in_mask(mask, values[at]))
    })

    would_do.min_by(mask => side.members(mask).size) else given
  })
}

// Returns the tighter answer, the tuple that it rules out, and the surplus.
pub fn Parts.looseness(self, trial: Trial) -> (Row, Row, Int)? {
  tighter = @tightest(trial)
  if not @is_measured(trial) or tighter == trial.answer { return none }
  surplus = @sizes(trial.answer).sum() - @sizes(tighter).sum()
  (tighter, @ruled_out(trial.answer, tighter)[0], surplus)
}

// Returns the tuple that's dropped, and whether the vaguer input's answer is strictly sharper.
pub fn Parts.reversal(self, answer: Row, vaguer_answer: Row) -> (Row, Bool)? {
  dropped = @ruled_out(answer, vaguer_answer)
  if dropped.is_empty() { return none }
  is_tighter_where_lost = every at, side in @sides {
    side.is_within(answer[at], vaguer_answer[at]) or side.is_tighter(vaguer_answer[at], answer[at])
  }

  (dropped[0], @ruled_out(vaguer_answer, answer).is_empty() and is_tighter_where_lost)
}

// Returns the precision that's lost in all, and in each part.
pub fn Parts.precision_lost(self, trials: [Trial]) -> (F64?, List<F64>?) {
  measured = trials.filter(trial => @is_measured(trial))
  if measured.is_empty() { return (none, none) }
  given = measured.map(trial => @sizes(trial.answer))
  needed = measured.map(trial => @sizes(@tightest(trial)))
  by_part = List.filled_by(@sides.size, at => {
    share_lost(given.sum(sizes => sizes[at]), needed.sum(sizes => sizes[at]))
  })

  (share_lost(given.sum(sizes => sizes.sum()), needed.sum(sizes => sizes.sum())), by_part)
}

fn share_lost(given: Int, needed: Int) -> F64 { F64(given - needed) / F64(given) }
