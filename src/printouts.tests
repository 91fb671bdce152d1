// Reads what a run printed, for the tests of the whole command.

// The words under the ranking, for a survey with that many homes.
pub fn closing_words(homes: Int) -> Text {
  """
    Homes counts those that see any pylon, out of {homes}. A sighting is one home seeing one pylon.
    Impact adds up how large every sighting looks, in summer and again in winter, as millimeters
    on a ruler held at arm's length. The least impact comes first.
    """
}

// The rows of each table, with one space between their cells, and the warnings.
pub data Printout { ranking: List<Text>, years: List<Text> = [], warnings: List<Text> = [] }

// Either table has two lines above its rows.
fn rows_of(table: Str) -> List<Text> { table.lines()[2..].map(row => row.words().list().join(" ")) }

// Expects the parts to come in their order, with nothing else among them.
pub fn read(printed: Str) -> Printout {
  paragraphs = printed.split_text("\n\n").list()
  var printout = Printout { ranking: rows_of(paragraphs[0]) }, rest = paragraphs[2..]
  expect paragraphs[1].lines().last() == closing_words(0).lines().last()
  if rest is [years, ..] and years.starts_with("The ranking, lists and maps are for year") {
    printout.years = rows_of(years)
    expect printout.years.size == printout.ranking.size
    rest = rest[1..]
  }

  if rest.first()?.strip_prefix("Please check:\n  ") is some(notice) {
    printout.warnings = notice.trim_suffix("\n").split_text("\n  ").map(line => "{line}")
    rest = rest[1..]
  }

  expect rest.is_empty() and printed.ends_with("\n")
  printout
}
