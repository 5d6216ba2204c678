// Reads what the program writes as she would, from the text alone, for the other tests.

pub fn number_in(digits: Str) -> Int { digits.to_int() else panic("{digits} isn't a number") }

// Reads a time such as 1:30.
pub fn seconds_on_clock(time: Str) -> Int {
  (minutes, some(seconds)) = time.cut(':') else panic("{time} isn't a time")
  expect seconds.size == 2
  60 * number_in(minutes) + number_in(seconds)
}

pub data Column { number: Int, length: Int, is_fixed: Bool, is_done: Bool }

// `bars` has what's drawn under each column.
pub data Row { name: Text, is_selected: Bool, tone: Int, target: Int, gets: Int, bars: List<Text> }

pub data Table { columns: List<Column>, rows: List<Row> }

// What's in these cells of a line, if each character takes one.
pub fn cells(line: Str, from: Int, to: Int) -> Text {
  var text = ""
  for at, char in line.char_list() {
    if from <= at < to { text.push_char(char) }
  }

  text.trim()
}

// Returns the part of the table that's on the screen.
pub fn read_table(screen: Str) -> Table {
  lines = screen.lines()
  top = lines.find_where(line => line.contains("Dip ")) else panic("no table in {screen}")
  end = lines.find_where(line => line.contains(": draw it before")) else panic("it has no end")

  // The columns begin at the headings' Ds, and the last is as wide as the screen lets it be.
  heading = lines[top].char_list()
  var edges = List.filled_by(heading.size, at => at).filter(at => heading[at] == 'D')
  edges.push(1000)
  under_dips = edges.size - 1

  columns = List.filled_by(under_dips, at => {
    title = cells(lines[top], edges[at], edges[at + 1]).words().list().map(word => Text(word))
    length = cells(lines[top + 1], edges[at], edges[at + 1])
    Column {
      number: number_in(title[1]),
      length: seconds_on_clock(length.trim_suffix("*").trim_suffix("✓")),
      is_fixed: length.ends_with("*"),
      is_done: length.ends_with("✓"),
    }
  })

  rows = lines[top + 2..end].filter(line => not line.is_blank()).map(line => {
    front = cells(line, 0, edges[0])
    words = front.trim_prefix(">").words().list()
    [tone, target, gets] = words.last_items(3) else panic("{line} isn't a row")
    Row {
      name: words[..words.size - 3].join(" "),
      is_selected: front.starts_with(">"),
      tone: number_in(tone),
      target: seconds_on_clock(target),
      gets: seconds_on_clock(gets),
      bars: List.filled_by(under_dips, at => cells(line, edges[at], edges[at + 1])),
    }
  })

  Table { columns, rows }
}

pub data Pair { darker: Text, lighter: Text, is_tie: Bool }

pub data Miss { name: Text, gets: Int, target: Int }

pub data Warnings { pairs: List<Pair> = [], misses: List<Miss> = [] }

// Returns what the warnings name, however their lines were wrapped. The misses have to come last.
pub fn read_warnings(page: Str) -> Warnings {
  var found = Warnings {}
  words = page.words().list().join(" ")
  for onward in words.split_text("! ").list()[1..] {
    (warning, some(_)) = onward.cut('.') else panic("{onward} is cut off")
    if warning.cut_text(", but its target is ") is (front, some(target)) {
      (name, some(gets)) = front.cut_text(" gets ") else panic("{warning}?")
      found.misses.push(Miss { name, gets: seconds_in(gets), target: seconds_in(target) })
      continue
    }

    expect found.misses.is_empty()
    (darker, some(rest)) = warning.cut_text(" should be darker than ") else panic("{warning}?")
    (names, some(outcome)) = rest.cut_text(", but gets ") else panic("{warning}?")
    for lighter in names.replace(" and ", ", ").split_text(", ") {
      found.pairs.push(Pair { darker, lighter, is_tie: outcome.starts_with("the same time") })
    }
  }

  found
}

// Reads a time such as 1 min 30 s.
pub fn seconds_in(time: Str) -> Int {
  match time.words().list() {
    [seconds, "s"] => number_in(seconds)
    [minutes, "min"] => 60 * number_in(minutes)
    [minutes, "min", seconds, "s"] => 60 * number_in(minutes) + number_in(seconds)
    else => panic("{time} isn't a time")
  }
}

// Does what the page says to a plate, ticked or not, and returns how long each name was bitten.
pub fn follow(page: Str) -> Map<Text, Int> {
  var bare = Set<Text>(), totals = Map<Text, Int>()
  for line in page.lines() {
    step = line.strip_prefix("  [ ] ") else line.strip_prefix("  [x] ") else continue
    if step.strip_prefix("Draw ") is some(name) {
      expect not totals.has(name)
      totals[name] = 0
      bare.add(name)
    } else if step.strip_prefix("Varnish ") is some(name) {
      expect bare.has(name)
      bare.retain(other => other != name)
    } else if step.strip_prefix("Dip for ") is some(rest) {
      for name in bare { totals[name] += seconds_in(rest.cut(',').0) }
    }
  }

  totals
}
