// Finds a place for a tenant whose limit rules out the one that search.stet chose. A place is
// *allowed* if it's safe and affordable. This search may be the last word, so it misses none.

import ./books { Books }
import ./cells { Span }
import ./owners { Owner }
import ./prices { Budget, budget_of, first_affordable, is_affordable }
import ./runs { run_start }
import ./search { safe, safe_banks }

// Returns the first cell of an allowed place for `size` cells, which is `preferred` if that's one.
pub fn choose_place(books: Books, memory: [u8], owner: Owner, preferred: Int, size: Int) -> Int? {
  budget = budget_of(books, memory, owner) else return preferred
  place = Span { start: preferred, end: preferred + size }
  if is_affordable(books, memory, budget, place) { return preferred }
  find_place(books, memory, budget, size)
}

fn find_place(books: Books, memory: [u8], budget: Budget, size: Int) -> Int? {
  first_allowed(books, memory, budget, Span { start: 0, end: books.cells.count - size + 1 }, size)
}

// Returns the lowest of some starts that has an allowed place. The two tests take turns, and each
// skips the starts that it can rule out.
fn first_allowed(books: Books, memory: [u8], budget: Budget, starts: Span, size: Int) -> Int? {
  var start = starts.start
  while start < starts.end {
    usable = run_start(
      books,
      memory,
      start + size,
      size,
      at => safe_banks(books, memory, budget.owner, at),
      proof_only(safe(budget.owner)),
    )
    next = first_affordable(books, memory, budget, Span { start: usable, end: starts.end }, size)
    if next == start { return start }
    start = next
  }

  none
}
