import random
import ./sentence { early_words, long_sentence }

const no_start = StartScores { early: [Scores {}; early_words], period: 0, question: 0 }
const no_lengths: LengthScores = [0; long_sentence]

fn gap_with(scores: Scores, next_start: StartScores = no_start) -> Gap {
  Gap { choices: :any_mark, scores, next_start }
}

fn search_from(start: StartScores, lengths: LengthScores) -> Search {
  var search = Search.new(lengths)
  search.begin_in(Sentence { start })
  search
}

const unlikely = Scores { comma: -50, period: -50, question: -50 }

test "a later gap can overturn an ending that isn't settled" {
  var search = search_from(no_start, no_lengths)
  asks = StartScores { ..no_start, period: -10, question: 10 }
  search.add(gap_with(Scores { ..unlikely, period: -3 }, asks))
  expect search.best_marks() == [:nothing] and search.settled_marks().is_empty()
  search.add(gap_with(Scores { ..unlikely, question: 0 }))
  expect search.best_marks() == [:period, :question]

  // The question mark isn't settled, since a later one would score the same and win the tie.
  expect search.settled_marks() == [:period]
}

test "an ending is settled once its lead can't be made up" {
  lead = each(10, 11)
  var search = search_from(StartScores { ..no_start, question: 10 }, no_lengths)
  search.add(gap_with(Scores { ..unlikely, period: lead }))
  expect search.settled_marks().size == Int(lead > 10)
}

test "a rival that could only draw level is dropped if it would lose the tie" {
  lead = each(9, 10)
  var search = search_from(no_start, no_lengths)
  search.add(
    gap_with(Scores { ..unlikely, period: -lead }, StartScores { ..no_start, question: 10 })
  )
  expect search.settled_marks().size == Int(lead == 10)
}

test "an ending isn't settled until the opening after it is known" {
  lead = each(-900, 900)
  var search = search_from(no_start, no_lengths)
  search.add(Gap {
    choices: :any_mark,
    scores: Scores { ..unlikely, period: lead },
    next_start: none,
  })

  search.add(Gap { choices: :only(:nothing), scores: Scores {}, next_start: none })
  expect search.settled_marks().is_empty()
  search.add(Gap { choices: :only(:nothing), scores: Scores {}, next_start: no_start })
  expect search.settled_marks().first() == if lead > 0 { Mark.period } else { Mark.nothing }
}

// The rest compares the search with trying every sequence. Scores are small, so ties are common.

fn draw_scores(edit rng: random.Rng, spread: Int) -> Scores {
  Scores {
    comma: rng.below(spread) - spread / 2,
    period: rng.below(spread) - spread / 2,
    question: rng.below(spread) - spread / 2,
  }
}

fn draw_start(edit rng: random.Rng) -> StartScores {
  ending = draw_scores(edit rng, 7)
  early: [BoundedScores; early_words] = [
    draw_scores(edit rng, 5),
    draw_scores(edit rng, 5),
    draw_scores(edit rng, 5),
  ]
  StartScores { early, period: i32(ending.period), question: i32(ending.question) }
}

data Puzzle { start: StartScores, lengths: LengthScores, gaps: List<Gap> }

// With `ending_cost`, sentences get long.
fn draw_puzzle(seed: Int, size: Int, ending_cost: Int) -> Puzzle {
  var rng = random.new(seed), lengths = no_lengths, gaps = List<Gap>()
  for edit score in lengths { score = i32(rng.below(7) - 3 - ending_cost) }
  for _ in 0..size {
    choices: Choices = match rng.below(30) {
      0 => :ending_or_nothing
      1 => :only(:comma)
      2 => :only(:nothing)
      3 if ending_cost == 0 => :any_ending
      else => :any_mark
    }

    gaps.push(Gap { choices, scores: draw_scores(edit rng, 15), next_start: draw_start(edit rng) })
  }

  Puzzle { start: draw_start(edit rng), lengths, gaps }
}

fn Puzzle.total(self, marks: [Mark]) -> Int? {
  var total = 0, start = @start, length = 0
  for at, mark in marks {
    gap = @gaps[at]
    is_allowed = match gap.choices {
      :any_mark => true
      :any_ending => mark == :period or mark == :question
      :ending_or_nothing => mark == :period or mark == :question or mark == :nothing
      :only(given) => mark == given
    }

    if not is_allowed { return none }
    length += 1
    total += gap.scores.of(mark)
    if length <= early_words { total += start.early[length - 1].of(mark) }
    if mark.ends_sentence {
      total += @lengths[min(length, long_sentence) - 1]
      total += if mark == :period { start.period } else { start.question }
      (start, length) = (gap.next_start else panic("every puzzle's gap has one"), 0)
    }
  }

  total
}

// The best marks for `size` gaps that begin with `fixed`. Weaker marks are tried first, and win
// ties.
fn Puzzle.best(self, fixed: [Mark], size: Int) -> List<Mark> {
  free = size - fixed.size
  var best = List<Mark>(), best_total = Int.min_value(), marks = copy fixed
  marks.grow_by(free, :nothing)
  for code in 0..1 << (2 * free) {
    for at in 0..free { marks[size - 1 - at] = Mark.all[(code >> (2 * at)) & 3] }
    if @total(marks) is some(total) and total > best_total {
      (best, best_total) = (copy marks, total)
    }
  }

  best
}

test "it finds the best sequence, and what it settles is in every later one" (seed: Int) {
  puzzle = draw_puzzle(seed, 6, ending_cost: 0)
  var search = search_from(puzzle.start, puzzle.lengths), settled = List<Mark>()
  for at, gap in puzzle.gaps {
    search.add(gap)
    best = puzzle.best([], at + 1)
    expect search.best_marks() == best and best[..settled.size] == settled
    settled = copy search.settled_marks()
  }
}

// The sentence that the first gaps leave under way, if they have these marks.
fn Puzzle.sentence_after(self, marks: [Mark]) -> Sentence {
  ending = marks.find_last_where(mark => mark.ends_sentence)
    else return Sentence { start: @start, length: min(marks.size, long_sentence) }
  start = @gaps[ending].next_start else panic("every puzzle's gap has one")
  Sentence { start, length: min(marks.size - ending - 1, long_sentence) }
}

type Window = Int where 1 <= it <= 4

test "after a gap is forced, it finds the best sequence that follows from it" (
  seed: Int,
  window: Window,
  has_long_sentences: Bool,
) {
  puzzle = draw_puzzle(seed, 40, ending_cost: if has_long_sentences { 8 } else { 0 })
  var search = search_from(puzzle.start, puzzle.lengths), fixed = List<Mark>()
  for at, gap in puzzle.gaps {
    search.add(gap)
    best = puzzle.best(fixed, at + 1)
    expect fixed + search.best_marks() == best
    if search.gap_count() == window {
      search.settle_first(puzzle.sentence_after(fixed))
      expect search.settled_marks().first() == best[fixed.size]
      fixed.push(best[fixed.size])
      search.drop_first(1)
    }
  }
}
