import random
import ./pavement { Curve, Segment, Treatment }
import ./plans { Entry }
import ./samples { long_asphalt, overlay, road, schedule }

// One segment that's overlaid in the first year.
fn plan_with(segment_name: Str, pavement_type: Str, treatment_name: Str) -> Plan {
  curve = Frozen.of(Curve { ..long_asphalt(), pavement_type })
  segment = Segment { ..road(100, 60, 5), name: segment_name, curve }
  work = Frozen.of(Treatment { ..overlay(), name: treatment_name })
  Plan([Entry { segment, schedule: schedule([(0, work)]) }], [2_000.00; years])
}

fn last_row(take sheet: csv.Writer) -> List<Text> {
  copy csv.rows(sheet.take_text(), ',').last() else panic("a sheet has a row")
}

// Wherever a file has the name, it's written as this cell, and the rest of its row is unchanged.
fn expect_written(name: Text, cell: Text) {
  expect last_row(work_sheet(plan_with(name, "a", "b"), 0)).join("|")
    == "{cell}|a|100|b|2000.00|60|95|no"
  expect last_row(work_sheet(plan_with("CR12", name, "B2"), 0)).join("|")
    == "CR12|{cell}|100|B2|2000.00|60|95|no"
  expect last_row(work_sheet(plan_with("CR12", "A1", name), 0)).join("|")
    == "CR12|A1|100|{cell}|2000.00|60|95|no"
  expect last_row(conditions_sheet(plan_with(name, "a", "b"))).join("|")
    == "{cell}|100|95|90|84|78|70|62|54|46|38|30"
}

// How the library writes a name that it knows nothing more about.
fn as_words(name: Text) -> Text {
  var sheet = csv.Writer.for_people(',', [:words])
  sheet.write_row([copy name])
  copy last_row(sheet)[0]
}

// Puts the letters in any case, with digits and signs anywhere among them.
fn scatter(letters: Str, has_digit: Bool, edit rng: random.Rng) -> Text {
  var pieces = letters.char_list().map(letter => "{letter}")
  for edit piece in pieces {
    if rng.chance(0.5) { piece = piece.upper_ascii() }
  }

  if has_digit {
    pieces.insert(rng.below(pieces.size + 1), "{rng.below(3_000)}")
  }

  signs = [" ", "-", "/", ".", "_", "+", "\"", "\u{2013}"]
  for _ in 0..rng.below(3) {
    pieces.insert(rng.below(pieces.size + 1), signs[rng.below(signs.size)])
  }

  pieces.join("")
}

test "a name gets one ' if it has a digit and spells just a month, in any column" (seed: u32) {
  var rng = random.new(seed)
  year = "january february march april may june july august september october november december"
  for month in year.words() {
    for letters in [month, month[..3]] {
      date = scatter(letters, has_digit: true, edit rng)
      expect_written(date, "'{date}")

      for other in [
        scatter(letters, has_digit: false, edit rng),
        scatter(letters[..2], has_digit: true, edit rng),
        scatter("{month[..3]}t", has_digit: true, edit rng),
        scatter("{letters}\u{e9}", has_digit: true, edit rng),
        scatter("\u{8def}{letters}", has_digit: true, edit rng),
        scatter("{letters}{letters}", has_digit: true, edit rng),
      ] {
        expect_written(other, as_words(other))
      }
    }
  }
}
