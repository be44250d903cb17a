// A doubting reader, who has only the words of a proof. It works each sentence out for itself, from
// what earlier ones said, and shares no code with the deductions or their wording.
import ./model { Reading, index_of }

pub data Objection { to: Text }

// What's known to be left in each cell, and the labels of the clues that have been used.
pub data Reader {
  side: Int,
  left: List<List<Int>>,
  used: List<Text> = [],
  is_convinced: Bool = false,
}

pub fn Reader.new(side: Int) -> Reader {
  Reader { side, left: List.filled(25, List.filled_by(side, i => i + 1)) }
}

// Fails unless the sentence is true and follows. One that's a contradiction convinces the reader.
pub fn Reader.read(edit self, sentence: Str) {
  if not @accepts(sentence) { fail Objection { to: sentence } }
}

fn Reader.accepts(edit self, sentence: Str) -> Bool {
  if @is_convinced { return false }
  if gaps(sentence, "By *, *.") is some([clue, found]) { return @by_clue("", clue, found) }
  if gaps(sentence, "We know that *. So by *, *.") is some([known, clue, found]) {
    return @by_clue(known, clue, found)
  }

  if gaps(sentence, "Every way to make * puts *") is some([clue, rest]) {
    return @by_every_way("", clue, rest)
  }

  if gaps(sentence, "As *, every way to make * puts *") is some([known, clue, rest]) {
    return @by_every_way(known, clue, rest)
  }

  if gaps(sentence, "As *, no other cell in * or * is *.") is some([known, row, column, digit]) {
    return @agrees(known) and [row, column].all(line => @uses_up(known, digit, line, digit))
  }

  if gaps(sentence, "Between them, * use up *. So no other cell in * is *.")
      is some([cells, used, line, lost]) {
    return @uses_up(cells, used, line, lost)
  }

  if gaps(sentence, "The only place left for a * in * is *.") is some([digit, line, cell]) {
    if @places(digit, line) != [index_of(cell)] { return false }
    @left[index_of(cell)] = digits_in(digit)
    return true
  }

  @is_convinced = @is_absurd(sentence)
  @is_convinced
}

fn Reader.is_absurd(edit self, sentence: Str) -> Bool {
  if gaps(sentence, "There's no way to make *.") is some([clue]) { return @has_no_way("", clue) }
  if gaps(sentence, "Now *, so there's no way to make *.") is some([known, clue]) {
    return @has_no_way(known, clue)
  }

  if gaps(sentence, "Now no digit is left for *.") is some([cell]) {
    return @left[index_of(cell)].is_empty()
  }

  if gaps(sentence, "Now *, so * has to repeat a digit.") is some([known, line]) {
    return @agrees(known)
      and cells_in(known).all(cell => @line(line).has(cell))
      and not @fillings(known, cells_in(known)).any(has_no_repeat)
  }

  gaps(sentence, "Now * needs a *, and has no place left for one.") is some([line, digit])
    and @places(digit, line).is_empty()
}

fn Reader.by_clue(edit self, known: Str, clue: Str, found: Str) -> Bool {
  if not @agrees(known) { return false }
  ways = @ways(known, clue).filter(has_no_repeat)
  for cell, digits in @facts(found) {
    if not ways.all(way => way.get(cell) is some(digit) and digits.has(digit)) { return false }

    // "A1 can't be 3" offers nothing, but "A1 is 1 or 2" offers both, so the clue has to allow
    // both.
    is_denial = digits.size == @side - 1 and found.contains("can't be ")
    if not is_denial and not digits.all(digit => ways.any(way => way.get(cell) == digit)) {
      return false
    }

    @left[cell].retain(digit => digits.has(digit))
  }

  true
}

fn Reader.by_every_way(edit self, known: Str, clue: Str, rest: Str) -> Bool {
  some([put, line, lost]) = gaps(rest, "* in *. So no other cell there is *.") else return false
  if not @agrees(known) or digits_in(put) != digits_in(lost) { return false }
  cells = @line(line)
  for way in @ways(known, clue).filter(has_no_repeat) {
    if not digits_in(put).all(digit => cells.any(cell => way.get(cell) == digit)) { return false }
  }

  @strike(cells.filter(cell => not cells_in(clue).has(cell)), digits_in(lost))
  true
}

// Some cells of a line that have only as many digits as there are cells leave none for the others.
fn Reader.uses_up(edit self, names: Str, used: Str, line: Str, lost: Str) -> Bool {
  (cells, digits) = (cells_in(names), digits_in(used))
  if Set.of(cells).size != digits.size or digits_in(lost) != digits { return false }
  if not cells.all(cell => @line(line).has(cell) and @left[cell].all(it => digits.has(it))) {
    return false
  }

  @strike(@line(line).filter(cell => not cells.has(cell)), digits)
  true
}

// The words have to say so if it's only a repeat that's in the way.
fn Reader.has_no_way(edit self, known: Str, rest: Str) -> Bool {
  clue = rest.trim_suffix(" without a repeat")
  ways = @ways(known, clue)
  @agrees(known) and not ways.any(has_no_repeat) and ways.is_empty() == (clue == rest)
}

fn Reader.agrees(self, known: Str) -> Bool {
  @facts(known).all((cell, digits) => @left[cell] == digits)
}

// Reads "A1 is 3, B1 can't be 4, and nothing is left for C1" as the digits that each cell may have.
fn Reader.facts(self, text: Str) -> Map<Int, List<Int>> {
  var facts = Map<Int, List<Int>>(), clause = ""
  for part in text.split_text(", ") {
    // A comma that's inside a list of cells or of digits doesn't end a clause.
    is_new = not part.is_empty() and not part[0].is_digit()
    if is_new and ["is ", "are each ", "can't be "].any(verb => clause.contains(verb)) {
      clause = ""
    }

    clause += " {part}"
    for cell in cells_in(clause) {
      named = digits_in(clause)
      facts[cell] = if clause.contains("can't be ") { @all_but(named) } else { named }
    }
  }

  facts
}

fn Reader.all_but(self, digits: [Int]) -> List<Int> {
  List.filled_by(@side, i => i + 1).filter(digit => not digits.has(digit))
}

// A digit for each of a few cells.
type Way = Map<Int, Int>

// The ways to make the clue true, some of which may repeat a digit in a line.
fn Reader.ways(edit self, known: Str, clue: Str) -> List<Way> {
  @used.push(clue)
  Reading { cells, total } = Reading(clue)
  @fillings(known, cells).filter(way => {
    digits = way.values()
    if total is some(sum) { digits.sum() == sum } else { digits[0] < digits[1] }
  })
}

// It goes only by what the sentence itself says is known, so one that leaves out a premise fails.
fn Reader.fillings(self, known: Str, cells: [Int]) -> List<Way> {
  var ways: List<Way> = [Map()]
  for cell in cells {
    digits = copy @facts(known).get(cell) else @all_but([])
    ways = ways.flat_map(way => digits.map(digit => {
      var longer = way
      longer[cell] = digit
      longer
    }))
  }

  ways
}

fn has_no_repeat(way: Way) -> Bool {
  way.all((a, x) => way.all((b, y) => a == b or x != y or (a / 5 != b / 5 and a % 5 != b % 5)))
}

fn Reader.places(self, digit: Str, line: Str) -> List<Int> {
  @line(line).filter(cell => @left[cell].has(digits_in(digit)[0]))
}

fn Reader.strike(edit self, cells: [Int], digits: [Int]) {
  for cell in cells { @left[cell].retain(digit => not digits.has(digit)) }
}

// The cells of "row 2" or "column C".
fn Reader.line(self, name: Str) -> List<Int> {
  List.filled_by(@side, i => match name.cut(' ') {
    ("row", some(row)) => index_of("A{row}") + i
    ("column", some(column)) => index_of("{column}1") + i * 5
    else => panic("{name} isn't a line")
  })
}

fn words_in(text: Str) -> List<Text> {
  text.replace(",", "").split_text(" ").map(word => Text(word))
}

fn cells_in(text: Str) -> List<Int> {
  words_in(text)
    .filter(word => word.size == 2 and word[0] is 'A'..='E' and word[1].is_digit())
    .map(word => index_of(word))
}

fn digits_in(text: Str) -> List<Int> { words_in(text).filter_map(word => word.to_int()) }

// What the sentence has in place of each star in the pattern, or none if it doesn't fit.
fn gaps(sentence: Str, pattern: Str) -> List<Text>? {
  fixed = pattern.split_text("*")
  var rest: Str = try (try sentence.strip_prefix(fixed[0])).strip_suffix(fixed[fixed.size - 1])
  var found = List<Text>()
  for words in fixed[1..fixed.size - 1] {
    (gap, after) = rest.cut_text(words)
    found.push(gap)
    rest = try after
  }

  found.push(rest)
  found
}

test "the reader objects to a sentence that's false, or that doesn't follow" {
  var reader = Reader(5)
  reader.read("By A1 + B1 + C1 = 6, A1, B1 and C1 are each 1, 2 or 3.")
  sentence = each(
    "By D1 < E1, D1 can't be 1.",
    "By C1 < D1, C1 is 1, 2 or 3.",
    "We know that C1 is 1, 2 or 3. So by C1 < D1, D1 is 1, 2, 3, 4 or 5.",
    "We know that C1 can't be 4. So by C1 < D1, D1 can't be 1.",
    "Every way to make A2 + B2 = 5 puts 1 in row 2. So no other cell there is 1.",
    "As A1 is 1, no other cell in row 1 or column A is 1.",
    "Between them, A1 and B1 use up 1, 2 and 3. So no other cell in row 1 is 1, 2 or 3.",
    "Between them, A1, B1 and C1 use up 1, 2 and 3. So no other cell in row 2 is 1, 2 or 3.",
    "The only place left for a 5 in row 1 is E1.",
    "There's no way to make A2 + B2 = 2.",
    "There's no way to make A1 + B1 = 7.",
    "Now no digit is left for A1.",
    "Now A1, B1 and C1 are each 1, 2 or 3, so row 1 has to repeat a digit.",
    "Now row 1 needs a 5, and has no place left for one.",
    "Which is absurd.",
  )
  expect reader.read(sentence) fails Objection { .. }
}
