// How a tune is known in an address, in a save and on the page. A day's tune has its date for a
// seed.
import time { Date, YearMonth, month_names }
import ./puzzle { Length, Seed, TuneId }

pub fn tune_of_day(day: Date) -> TuneId {
  TuneId { length: :single, seed: day.year * 10_000 + day.month * 100 + day.day }
}

// An earlier year's dates have fewer than eight digits.
pub const first_year = 1000

// The day whose tune this is, if it's a single whose number is a real date in eight digits.
pub fn day_of(id: TuneId) -> Date? {
  claim every day: Date {
    (result == day) == (day.year >= first_year and tune_of_day(day) == id)
  }

  if id.length != :single or id.seed / 10_000 < first_year { return none }
  Date.of(id.seed / 10_000, id.seed / 100 % 100, id.seed % 100)
}

// Reads the two parts of a tune's address. A tune is a single unless it says otherwise.
pub fn parse(seed: Str, length: Str?) -> TuneId? {
  TuneId {
    length: try Length.from_name(length else "single"),
    seed: try Seed.of(try seed.to_int()),
  }
}

pub fn address(id: TuneId) -> Href { "/?tune={id.seed}&length={id.length.name}" }

pub fn save_key(id: TuneId) -> Text { "{id.length.name}-{id.seed}" }

pub fn parse_save_key(key: Str) -> TuneId? {
  (length, seed) = key.cut('-')
  parse(try seed, length)
}

pub fn title(id: TuneId) -> Text {
  day = day_of(id) else return "{id.length.label} no. {id.seed}"
  "{day.day} {month_title(day.year_month())}"
}

pub fn month_title(month: YearMonth) -> Text { "{month_names[month.month - 1]} {month.year}" }
