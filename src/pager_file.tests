import time
import ./helpers/pager_files { from_excel, march }

// Each row's line, and what it says or why it's unreadable.
fn read_back(file: Str) -> List<Text> {
  rows_of(file).map(row => "{row.line}: {meaning(row.content)}")
}

fn meaning(content: Content) -> Text {
  match content {
    :garbled(reason) => reason
    :cells(cells) => {
      said = cells.report() catch e { return e.message }
      "{cells.alert} {said.fired_at} {said.peak} {said.label.name} {said.woke_someone} {said.note}".trim()
    }
  }
}

test "the March file is read row by row, whether or not Excel saved it" {
  expect read_back(each(march, from_excel(march))) == [
    "2: CPU 2026-03-01T03:00:00.000Z 82 needless true",
    "3: cpu 2026-03-02T03:00:00.000Z 85 unlabelled false Backup, again",
    "4: CPU 2026-03-03T03:00:00.000Z 84 needless false",
    "5: CPU 2026-03-04T03:00:00.000Z 88 real true Memory leak",
    "6: CPU 2026-03-05T03:00:00.000Z 90 unlabelled false",
    "7: Swap 2026-03-06T03:00:00.000Z 70 unlabelled false",
    "8: CPU 2026-03-01T03:00:00.000Z 82 needless true",
  ]
}

test "columns come in any order, and the others are ignored, even if they share a name" {
  expect read_back(
    from_excel("\"PEAK\",id,id,, alert ,FIRED_AT\n 85.5 ,1,2,3,CPU, 2026-03-01T03:00Z ")
  ) == ["2: CPU 2026-03-01T03:00:00.000Z 85.5 unlabelled false"]
}

test "Excel's semicolons, decimal commas, capitals and empty rows are allowed for" {
  file = "alert;fired_at;peak;label;woke;note\n;;;;;\nCPU;2026-03-01T03:00Z;85,5;FALSE;Yes;a, b, c\n;;;;;"
  expect read_back(from_excel(file))
    == ["3: CPU 2026-03-01T03:00:00.000Z 85.5 needless true a, b, c"]
}

test "a row's line counts blank lines, and those inside a note" {
  file = "\nalert,fired_at,peak,note\n\nCPU,2026-03-01T03:00Z,85,\"One\n\n\"\"two\"\"\"\nCPU,2026-03-02T03:00Z,86,"
  expect read_back(each(file, from_excel(file))) == [
    "4: CPU 2026-03-01T03:00:00.000Z 85 unlabelled false One\n\n\"two\"",
    "7: CPU 2026-03-02T03:00:00.000Z 86 unlabelled false",
  ]
}

test "a garbled row is reported, and the rows after it are still read" {
  file = """
    alert,fired_at,peak,note
    CPU,2026-03-01T03:00Z,85,Backup, again
    CPU,2026-03-02T03:00Z,8
    CPU,2026-03-03T03:00Z,85,A 5" disk
    CPU,2026-03-04T03:00Z,85,"Never closed
    CPU,2026-03-05T03:00Z,85,
    """
  expect read_back(file) == [
    "2: It has 5 cells, and the header has 4.",
    "3: It has 3 cells, and the header has 4.",
    "4: It can't be read: {csv.ErrorKind.bare_quote.message()}.",
    "5: It can't be read: a quote isn't closed.",
    "6: CPU 2026-03-05T03:00:00.000Z 85 unlabelled false",
  ]
}

const plain = Cells {
  alert: "CPU",
  fired_at: "2026-03-01T03:00:00Z",
  peak: "85",
  label: "",
  woke: "",
  note: "",
}

test "a time is ISO 8601, and needs Z or an offset" {
  good = each(
    "2026-03-01T03:00:00.000Z",
    "2026-02-28T22:00-05:00",
    "2026-03-01 08:30:00+0530",
    "20260301T030000Z",
  )
  expect Cells { ..plain, fired_at: good }.time() == time.parse("2026-03-01T03:00:00Z")
  for bad in ["2026-03-01T03:00:00", "2026-03-01", "2026-02-30T03:00Z", "3/1/2026 3:00", ""] {
    expect Cells { ..plain, fired_at: bad }.time() fails e and e.message.contains("Z or an offset")
  }
}

test "no cell is guessed at, rounded or cut short" {
  expect Cells { ..plain, note: "🔥".repeat(500) }.report().note.char_count() == 500
  for (cells, subject) in [
    (Cells { ..plain, peak: each("", "1,200", "89.9999", "90%", "1000000000001") }, "reading"),
    (Cells { ..plain, label: each("maybe", "true", "unlabelled") }, "label"),
    (Cells { ..plain, woke: "y" }, "woke"),
    (Cells { ..plain, note: "n".repeat(501) }, "note"),
  ] {
    expect cells.report() fails e and e.message.contains(subject)
  }
}

test "a file whose header won't do is refused, in words that say why" {
  for (file, refusal) in [
    ("alert,fired_at,reading\nCPU,2026-03-01T03:00Z,85", "The header has no column named peak."),
    ("alert", "The header has no column named fired_at or peak."),
    ("alert,fired_at,peak,Peak", "The header has two columns named peak."),
    ("alert,\"fired_at,peak", "The header can't be read: a quote isn't closed."),
    (from_excel(""), "That file is empty."),
    ("", "That file is empty."),
  ] {
    expect rows_of(file) fails e and e.message == refusal
  }
}

test "a file has up to 10,000 rows and 5 MB" {
  set_time_limit(2m)
  full = "alert,fired_at,peak\n" + "a,b,c\n".repeat(10_000)
  expect rows_of(full + "\n,,\n").size == 10_000
  expect rows_of(full + "a,b,c") fails e and e.message.contains("over 10,000 rows")

  largest = "alert,fired_at,peak,other\na,b,c,".pad_end(5_000_000, 'x')
  expect rows_of(largest).size == 1
  expect rows_of(largest + "x") fails e and e.message.contains("over 5 MB")
}

test "whatever a note has in it, it's read as it was written" (note: Note) {
  var writer = csv.Writer.for_programs(each(',', ';'))
  writer.write_row(["note", "alert", "fired_at", "peak"])
  writer.write_row([note, "CPU", "2026-03-01T03:00Z", "85"])
  expect rows_of(writer.take_text()) is [Row { content: :cells(cells), .. }]
    and cells.report().note == note.replace("\r\n", "\n")
}

test "no text after a header makes the reader panic or fail" (pieces: List<u8>) {
  marks = [",", "\"", "\n", "\r", ";", "a", "é", " "]
  _ = read_back("alert,fired_at,peak\n" + pieces.map(it => marks[Int(it) % marks.size]).join(""))
}
