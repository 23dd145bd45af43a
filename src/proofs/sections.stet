// Lemmas about dividing a lineup into sections.
part of sections

// In a lineup, each run of people from one row is the whole of that row.
proof fn runs_are_rows(figures: [Figure]) {
  require is_in_order(figures), every figure in figures { figure.row is not none }
  decreases figures.size

  spec runs = figures.chunks_by(figure => figure.row)
  claim runs.flat_map(run => run) == figures
  claim every run in runs { is_run_of(run, figures) }
  claim every j in 0..runs.size {
    every i in 0..j { is_in_earlier_row(runs[i][0], runs[j][0]) }
  }

  claim every someone: Figure {
    runs.sum(run => run.count(figure => figure == someone))
      == figures.count(figure => figure == someone)
  }

  if figures.size > 0 {
    end = runs[0].size
    prove identical(runs, [figures[..end]] + figures[end..].chunks_by(figure => figure.row))
    runs_are_rows(figures[end..])
    prove every i in 0..end { figures[i].row == figures[0].row }
    prove end == figures.size or figures[end].row != figures[0].row
    prove every later in figures[end..] { is_in_earlier_row(figures[0], later) }
    prove is_run_of(figures[..end], figures)
  }
}

// Two lists that have each figure equally often also have each person equally often.
pub proof fn same_people(sections: [Section], figures: [Figure]) {
  require every someone: Figure {
    times_listed(someone, sections) == figures.count(figure => figure == someone)
  }

  claim every someone: Figure { everyone_in(sections).has(someone) == figures.has(someone) }
  claim every someone: Person {
    everyone_in(sections).count(figure => figure.person == someone)
      == figures.count(figure => figure.person == someone)
  }

  prove every someone: Figure {
    everyone_in(sections).count_of(someone) == times_listed(someone, sections)
  } by {
    counts_add_up(sections, someone)
  }

  prove is_permutation(everyone_in(sections), figures)
}

proof fn counts_add_up(sections: [Section], someone: Figure) {
  claim everyone_in(sections).count_of(someone) == times_listed(someone, sections)
}

// The nearest landmark is the nearest person in a row, since the landmarks are just those people.
proof fn landmarks_are_the_rows(section: Section, landmarks: [Landmark], figures: [Figure]) {
  require landmarks.map(landmark => landmark.figure)
    == figures.filter(figure => figure.row is not none)
  require is_placed_by(section, landmarks)
  claim is_placed(section, figures)

  prove every other in figures {
    other.row is none or any landmark in landmarks { landmark.figure == other }
  }
}

// Who is nearest doesn't depend on the order in which people are listed.
pub proof fn placed_in_any_order(section: Section, a: [Figure], b: [Figure]) {
  require is_placed(section, a), every someone: Figure { a.has(someone) == b.has(someone) }
  claim is_placed(section, b)

  prove every figure in b { a.has(figure) }
}
