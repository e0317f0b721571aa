import random
import ./fixtures { sample_floor, sample_pallets, two_lanes }

fn read_rows(rows: Str) -> List<Pallet> {
  parse("pallet,entry,spot,arrives,leaves\n{rows}", Floor.parse("..-D"))
}

fn at(timestamp: Str) -> Moment { time.parse(timestamp) else panic("that's a time") }

test "stock and arrivals are read from a spreadsheet's file" {
  text = "\u{feff}Leaves, Pallet ,Entry,Spot,Arrives,Notes\r\n"
    + "2027-01-11 8:30,Rice,EW,b1,,\"dry, heavy\"\r\n"
    + ",,,,,\r\n"
    + ",Tea,4-way,,2027-01-12 14:00:00,\r\n"

  expect parse(text, Floor.parse("..-D")) == [
    Pallet {
      name: "Rice",
      is_four_way: false,
      origin: :stock(Spot { square: Square { x: 1, y: 0 }, axis: :east_west }),
      leaves: at("2027-01-11T08:30:00Z"),
    },
    Pallet {
      name: "Tea",
      is_four_way: true,
      origin: :arrives(at("2027-01-12T14:00:00Z")),
      leaves: none,
    },
  ]
}

fn complaint(rows: Str) -> Text {
  _ = read_rows(rows) catch RowError(e) { return "{e}" }
  "accepted"
}

test complaint {
  ""                          => "accepted"
  "a,NS,A1,,\nA,NS,B1,,"      => "line 3: pallet A is listed twice"
  "a,NS,A1,,\nb,NS,a1,,"      => "line 3: a already stands at A1"
  ",NS,A1,,"                  => "line 2: a pallet needs a name, on one line"
  "\"a\nb\",NS,A1,,"          => "line 2: a pallet needs a name, on one line"
  "a,3-way,A1,,"              => "line 2: entry has to be 4-way, 2-way, NS or EW"
  "a,2-way,A1,,"              => "line 2: say which ends of a 2-way pallet in stock are open: NS or EW"
  "a,NS,C1,,"                 => "line 2: C1 isn't a storage square on the plan"
  "a,NS,A9,,"                 => "line 2: A9 isn't a storage square on the plan"
  "a,NS,,,"                   => "line 2: a pallet needs a spot or a time that it arrives, and not both"
  "a,NS,A1,2027-01-11 08:00," => "line 2: a pallet needs a spot or a time that it arrives, and not both"
}

test "a time needs a real date and a time of day" {
  text = each("Monday", "2027-01-11", "2027-02-30 08:00", "2027-01-11 25:00")
  expect read_rows("a,NS,A1,,{text}") fails RowError { line: 2, problem: :bad_time(_) }
}

test "a pallet leaves after it arrives" {
  expect read_rows("a,2-way,,2027-01-11 08:00,2027-01-11 {each("07:59", "08:00")}") fails RowError {
    line: 2,
    problem: :leaves_too_early,
  }
}

test "other columns are ignored, even two with the same heading" {
  text = "pallet,Qty,entry,spot,arrives,leaves,Qty\nRice,40,NS,A1,,,2"
  expect parse(text, Floor.parse("..-D")) == read_rows("Rice,NS,A1,,")
}

test "what's read doesn't depend on the other columns, or on the order" (
  others: List<(Text, Text)>,
  seed: u64,
) {
  var cells: List<(Text, Text)> = [
    ("pallet", "Rice"),
    ("entry", "NS"),
    ("spot", "A1"),
    ("arrives", ""),
    ("leaves", "2027-01-11 08:00"),
  ]

  var rng = random.new(seed), sheet = csv.Writer.for_programs(',')
  for (heading, value) in others {
    if columns.has(heading.trim().lower_ascii()) { continue }
    for _ in 0..=rng.below(2) { cells.push((heading, value)) }
  }

  rng.shuffle(edit cells)
  sheet.write_row(cells.map(column => column.0))
  sheet.write_row(cells.map(column => column.1))
  text = sheet.take_text()
  if cells.any(((heading, value)) => looks_like_ditto(heading) or looks_like_ditto(value)) {
    expect parse(text, Floor.parse("..-D")) fails RowError { problem: :ditto_mark, .. }
  } else {
    expect parse(text, Floor.parse("..-D")) == read_rows("Rice,NS,A1,,2027-01-11 08:00")
  }
}

fn looks_like_ditto(cell: Str) -> Bool {
  (first_line, some(_)) = cell.cut('\n') else return false
  unicode.trim(first_line.cut(',').0).is_empty()
}

test "a note may have several lines" {
  text = """
    pallet,entry,spot,arrives,leaves,note
    Tea,NS,E1,,,"fragile,
    keep dry"
    Rice,NS,C1,,2027-01-12 08:00,
    """

  expect parse(text, Floor.parse(two_lanes.join("\n"))).map(it => it.name) == ["Tea", "Rice"]
}

test "whatever notes I type, every row is loaded, or else the first ditto mark is pointed out" (
  seed: u64,
) {
  var rng = random.new(seed), text: Text = each("", "\u{feff}"), first_ditto: Int? = none
  notes = ["", "dry", `","`, `""`, `"5"" bags"`, "\"dry,\nheavy\"", "\"\"\"\n,\"", "\"a\n\n\""]
  dittos = [`"`, `"`, `"`, `" `, "\"\t"]
  places = List.filled_by(1 + rng.below(2), _ => rng.below(6))
  (count, ending) = (1 + rng.below(6), ["\n", "\r\n"][rng.below(2)])
  for row in 0..=count {
    var cells: List<Text> = [if row == 0 { "pallet" } else { "p{row}" }]
    cells.extend(
      if row == 0 { ["entry", "spot", "arrives", "leaves"] } else { ["NS", "A{row}", "", ""] }
    )
    for place in places { cells.insert(place, "?") }

    // Two marks in one row would quote just what's between them, and lose no row.
    var has_ditto = false
    for at, cell in cells {
      if at > 0 { text.add(",") }
      if cell != "?" {
        text.add(cell)
      } else if has_ditto {
        continue
      } else if rng.below(5) == 0 {
        has_ditto = true
        first_ditto = first_ditto else (1 + text.count("\n"))
        text.add(dittos[rng.below(dittos.size)])
      } else {
        text.add(notes[rng.below(notes.size)])
      }
    }

    text.add(ending)
  }

  listed = parse(text, Floor.parse(".-D\n".repeat(count))) catch e {
    expect first_ditto is some(line) and "{e}".starts_with("line {line}: ")
    expect "{e}".contains("ditto mark")
    return
  }

  expect listed.size == count and first_ditto is none
}

test "a column that's read can't be given twice" {
  text = "pallet,entry,spot,arrives,leaves,Leaves\n"
  expect parse(text, Floor.parse(".D")) fails RowError {
    line: 1,
    problem: :repeated_column("leaves"),
  }
}

test "a row has a cell for each heading, since a stray comma would shift its times" {
  expect read_rows(each("a,NS,A1,", "a,NS,A1,,,")) fails RowError {
    line: 2,
    problem: :wrong_cell_count,
  }
}

test "an empty file lacks the first column" {
  expect parse("", Floor.parse(".D")) fails RowError { line: 1, problem: :missing_column("pallet") }
}

test "a missing column is named" {
  expect parse("pallet,entry,spot,arrives\n", Floor.parse(".D")) fails RowError {
    line: 1,
    problem: :missing_column("leaves"),
  }
}

test "the sample is written just as it was read" {
  expect format(parse(sample_pallets, Floor.parse(sample_floor))) == sample_pallets
}

fn rewritten(row: Str) -> Text {
  format(read_rows(row)).trim_prefix("pallet,entry,spot,arrives,leaves\n").trim_suffix("\n")
}

test rewritten {
  ""                               => ""
  " Tea ,ew,b1,,2027-01-18 9:30"   => "Tea,EW,B1,,2027-01-18 09:30"
  "a,NS,,2027-01-11 8:00,"         => "a,2-way,,2027-01-11 08:00,"
  "a,4-WAY,,0000-01-01 00:00:00,"  => "a,4-way,,0000-01-01 00:00,"
  "a,NS,A1,,2027-01-11 08:00:30"   => "a,NS,A1,,2027-01-11 08:00:30"
  "a,NS,A1,,9999-12-31 23:59:00.5" => "a,NS,A1,,9999-12-31 23:59:00.500"
  "\"=1; #2 'é'\",NS,A1,,"         => "=1; #2 'é',NS,A1,,"
  "\"Nuts, 5\"\" bags\",NS,A1,,"   => "\"Nuts, 5\"\" bags\",NS,A1,,"
}

test "whatever is read can be written and read again" (name: Text, ms: u32, stay: u16) {
  arrival = at("2027-01-11T00:00:00Z") + each(1ms, 1s, 1m) * Int(ms % 100_000)
  times = [arrival, arrival + 1ms * Int(stay)].map(it => time.format(it).replace("T", " "))
  (spot, arrives) = each(("b1", ""), ("", times[0].trim_suffix("Z")))
  var file = csv.Writer.for_programs(',')
  file.write_row([name, each("4-way", "ns", "ew"), spot, arrives, times[1].trim_suffix("Z")])

  if looks_like_ditto(name) {
    expect read_rows(file.take_text()) fails RowError { line: 2, problem: :ditto_mark }
    return
  }

  listed = read_rows(file.take_text()) catch RowError {
    problem: :bad_name | :leaves_too_early,
    ..,
  } {
    return
  }

  expect parse(format(listed), Floor.parse("..-D")) == listed
}
