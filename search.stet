// Finds the best-scoring marks for a run of gaps that arrive one at a time.
//
// A gap's score depends on where its sentence began, so the search keeps the best reading for each
// such place (Viterbi's algorithm). It drops a reading only when nothing that follows could make it
// the best. So the marks that all the readings share are settled, and waiting wouldn't change them.
part proofs/search

import ./marks { BoundedScores, Mark, Scores, score_limit }
import ./sentence { LengthScores, StartScores, Sentence }

// The marks that a gap may have.
pub type Choices = any_mark | any_ending | ending_or_nothing | only(Mark)

pub fn Choices.allows(self, mark: Mark) -> Bool {
  match self {
    :any_mark => true
    :any_ending => mark.ends_sentence
    :ending_or_nothing => mark != :comma
    :only(given) => mark == given
  }
}

// Every gap can have some mark.
spec fn Choices.example(self) -> Mark {
  claim @allows(result)

  if self is :only(given) { given } else { :period }
}

// `next_start` scores the sentence that would begin after this gap. It's none before an opener,
// since that sentence's first word is still to come.
pub data Gap { choices: Choices, scores: BoundedScores, next_start: StartScores? }

// The sum of a reading's scores since the stream began. The difference of two fits in an Int.
type Total = Int where -(1 << 61) <= it <= 1 << 61

// A word adds at most 4 * score_limit, so this takes over fifty billion words with no `finish`.
internal fn total_is_too_large() -> never { panic("a stream's total score is too large") }

// One way to mark every gap, and the sentence that it leaves under way. That's none until the
// sentence's first word is next.
type Reading { marks: List<Mark>, score: Total, sentence: Sentence? }

// It doesn't remember which sentence its first gap is in, so a call that needs that is given it.
pub type Search { pub readonly lengths: LengthScores, gaps: List<Gap>, readings: List<Reading> }
  claim @readings.size > 0
  claim every reading in @readings {
    reading.marks.size == @gaps.size and fits(reading.marks, @gaps)
  }

// Whether these are marks that the first gaps may have.
spec fn fits(marks: [Mark], gaps: [Gap]) -> Bool {
  marks.size <= gaps.size and every at, mark in marks { gaps[at].choices.allows(mark) }
}

pub spec fn Search.allows(self, at: Int, mark: Mark) -> Bool {
  0 <= at < @gaps.size and @gaps[at].choices.allows(mark)
}

pub fn Search.new(lengths: LengthScores) -> Search {
  claim result.gap_count() == 0

  Search { lengths, gaps: [], readings: [Reading { marks: [], score: 0, sentence: none }] }
}

// Forgets every gap.
pub fn Search.clear(edit self) {
  claim identical(self, Search.new(old @lengths))

  @begin_in(none)
}

// Starts again with no gaps. The first that's added will be after this sentence's next word.
pub fn Search.begin_in(edit self, sentence: Sentence?) {
  claim @gap_count() == 0

  @gaps.clear()
  @readings = [Reading { marks: [], score: 0, sentence }]
}

pub fn Search.gap_count(self) -> Size { @gaps.size }

pub fn Search.add(edit self, gap: Gap) {
  claim @gap_count() == (old self).gap_count() + 1
  claim every at in 0..@gap_count() {
    every mark: Mark {
      @allows(at, mark)
        == if at == (old self).gap_count() {
          gap.choices.allows(mark)
        } else {
          (old self).allows(at, mark)
        }
    }
  }

  @gaps.push(gap)
  advance(edit @readings, gap, @lengths)
}

// The best marks for all the gaps, if no more were to come.
pub fn Search.best_marks(self) -> [Mark] {
  claim result.size == @gap_count() and every at, mark in result { @allows(at, mark) }

  var best = 0
  for at, reading in @readings {
    if reading.is_ahead_of(@readings[best]) { best = at }
  }

  @readings[best].marks
}

// The marks for the first gaps, as far as no later gap can change them.
pub fn Search.settled_marks(self) -> [Mark] {
  claim result.size <= @gap_count() and every at, mark in result { @allows(at, mark) }
  claim every at, mark in result { @agreed(at) == mark }
  claim @agreed(result.size) is none

  first = @readings[0].marks[..]
  var size = 0
  while size < first.size and @readings.all(reading => reading.marks[size] == first[size]) {
    size += 1
  }

  first[..size]
}

// Settles the first gap by the best reading so far. `sentence` is the one that this gap is in.
pub fn Search.settle_first(edit self, sentence: Sentence?) {
  require @gap_count() > 0
  claim @agreed(0) is not none and @gap_count() == (old self).gap_count()
  claim every at in 0..@gap_count() {
    every mark: Mark {
      if @allows(at, mark) { (old self).allows(at, mark) }
    }
  }

  mark = @best_marks()[0]

  // It isn't enough to drop the readings that disagree, since they may have pushed out others that
  // would now be the best.
  @gaps[0].choices = :only(mark)
  @readings = [Reading { marks: [], score: 0, sentence }]
  for at, gap in @gaps {
    invariant every reading in @readings { reading.marks.size == at and fits(reading.marks, @gaps) }

    advance(edit @readings, gap, @lengths)
  }
}

// The mark that every reading gives a gap, if they all give the same.
pub spec fn Search.agreed(self, at: Int) -> Mark? {
  if not (0 <= at < @gaps.size) { return none }
  mark = @readings[0].marks[at]
  if every reading in @readings { reading.marks[at] == mark } { mark } else { none }
}

// Whether the readings agree on the whole of a sentence.
pub spec fn Search.has_settled_ending(self) -> Bool {
  any end in 0..@gaps.size {
    @agreed(end) is some(mark)
      and mark.ends_sentence
      and every at in 0..end { @agreed(at) is not none }
  }
}

// Forgets the first gaps, which have to be settled.
pub fn Search.drop_first(edit self, count: Size) {
  proved require count <= @gap_count() and every at in 0..count { @agreed(at) is not none }
  claim @gap_count() == (old self).gap_count() - count
  claim every at in 0..=@gap_count() { @agreed(at) == (old self).agreed(at + count) }
  claim every at in 0..@gap_count() {
    every mark: Mark { @allows(at, mark) == (old self).allows(at + count, mark) }
  }

  @gaps.remove_range(0, count)
  for edit reading in @readings { reading.marks.remove_range(0, count) }
  prove every i in 0..@readings.size { @readings[i].marks == (old @readings)[i].marks[count..] }
}

// Ties go to the reading that has the weaker mark where they first differ.
fn Reading.is_ahead_of(self, other: Reading) -> Bool {
  proved require @marks.size == other.marks.size
  claim result == outranks(self, other)

  @score > other.score or (@score == other.score and @has_weaker_marks(other))
}

fn Reading.has_weaker_marks(self, other: Reading) -> Bool {
  proved require @marks.size == other.marks.size
  claim result == is_weaker(@marks, other.marks)

  for at, mark in @marks {
    if mark != other.marks[at] { return Int(mark) < Int(other.marks[at]) }
  }

  false
}

spec fn outranks(a: Reading, b: Reading) -> Bool {
  a.score > b.score or (a.score == b.score and is_weaker(a.marks, b.marks))
}

spec fn is_weaker(a: [Mark], b: [Mark]) -> Bool {
  any at in 0..min(a.size, b.size) {
    Int(a[at]) < Int(b[at]) and every i in 0..at { a[i] == b[i] }
  }
}

// A mark for a gap, and what it scores.
data Step { mark: Mark, score: Int } where -4 * score_limit <= score <= 4 * score_limit

// The best of the marks that end the sentence, or the best of those that don't.
fn best_step(sentence: Sentence?, gap: Gap, lengths: LengthScores, ends_sentence: Bool) -> Step? {
  claim if result is some(step) { gap.choices.allows(step.mark) }
  claim if gap.choices.example().ends_sentence == ends_sentence { result is not none }

  scores = gap.scores.plus(sentence?.scores_ahead(1, lengths) else Scores {})
  var best: Step? = none
  for mark in Mark.all {
    if mark.ends_sentence != ends_sentence or not gap.choices.allows(mark) { continue }
    if best is some(step) and step.score >= scores.of(mark) { continue }
    best = Step { mark, score: scores.of(mark) }
  }

  best
}

fn Reading.follow(edit self, gap: Gap, step: Step) {
  @marks.push(step.mark)
  @score = Total.of(@score + step.score) else total_is_too_large()
  @sentence = sentence_after(@sentence, gap, step.mark)
}

fn sentence_after(sentence: Sentence?, gap: Gap, mark: Mark) -> Sentence? {
  if sentence is some(begun) and not mark.ends_sentence { return begun.extended() }
  gap.next_start.map(start => Sentence { start })
}

// Each reading goes on with its sentence. Those that end here would all share the next one, so only
// the best of them is kept.
fn advance(edit readings: List<Reading>, gap: Gap, lengths: LengthScores) {
  proved require readings.size > 0
  proved require every reading in readings { reading.marks.size == readings[0].marks.size }
  claim readings.size > 0
  claim every reading in readings { reading.continues(old readings, gap) }

  var next = List<Reading>(), ended: Reading? = none
  for reading in take replace(edit readings, []) {
    // The prover is slow to find these by itself.
    invariant every each in next { each.continues(old readings, gap) }
    invariant if ended is some(best) { best.continues(old readings, gap) }

    if best_step(reading.sentence, gap, lengths, ends_sentence: true) is some(step) {
      var candidate = copy reading
      candidate.follow(gap, step)
      if not (ended is some(best) and best.is_ahead_of(candidate)) { ended = candidate }
    }

    if best_step(reading.sentence, gap, lengths, ends_sentence: false) is some(step) {
      var continued = reading
      continued.follow(gap, step)
      next.push(continued)
    }
  }

  if ended is some(best) { next.push(best) }
  readings = unbeaten(next, lengths)
}

// Drops each reading that another stays ahead of. That never drops the leader.
fn unbeaten(take readings: List<Reading>, lengths: LengthScores) -> List<Reading> {
  proved require readings.size > 0
  proved require every reading in readings { reading.marks.size == readings[0].marks.size }
  claim result.size > 0
  claim every reading in result { (old readings).has(reading) }

  is_beaten = readings.map(reading => reading.is_beaten_in(readings, lengths))
  spec best = leader(readings)
  proof leader_is_unbeaten(readings, readings[0].marks.size)

  // This is why one is kept.
  prove not is_beaten[best]

  var kept = List<Reading>()
  for at, reading in take readings {
    invariant at <= best or kept.size > 0

    if not is_beaten[at] { kept.push(reading) }
  }

  kept
}

// Whether this is one of the earlier readings, and then a mark that the gap allows.
spec fn Reading.continues(self, earlier: [Reading], gap: Gap) -> Bool {
  @marks.last() is some(mark)
    and gap.choices.allows(mark)
    and any before in earlier { @marks == before.marks + [mark] }
}

fn Reading.is_beaten_in(self, rivals: [Reading], lengths: LengthScores) -> Bool {
  proved require every rival in rivals { rival.marks.size == @marks.size }
  claim if result {
    any rival in rivals { outranks(rival, self) }
  }

  rivals.any(rival => rival.stays_ahead_of(self, lengths))
}

fn Reading.stays_ahead_of(self, other: Reading, lengths: LengthScores) -> Bool {
  proved require @marks.size == other.marks.size
  claim if result { outranks(self, other) }

  if not @is_ahead_of(other) { return false }

  // A sentence whose first word is still to come could score anything.
  ours = @sentence else return false
  theirs = other.sentence else return false
  to_overtake = @score - other.score + Int(@has_weaker_marks(other))
  not theirs.can_gain(ours, to_overtake, lengths)
}
