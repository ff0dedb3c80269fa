// How a tune is known in an address and on the page. A day's tune has its date for a seed.
import time { Date }
import ./puzzle { Length, Seed, TuneId }

pub fn tune_of_day(day: Date) -> TuneId {
  TuneId { length: :single, seed: day.year * 10_000 + day.month * 100 + day.day }
}

// Reads the two parts of a tune's address. A tune is a single unless it says otherwise.
pub fn parse(seed: Str, length: Str?) -> TuneId? {
  TuneId {
    length: try Length.from_name(length else "single"),
    seed: try Seed.of(try seed.to_int()),
  }
}

pub fn address(id: TuneId) -> Href { "/?tune={id.seed}&length={id.length.name}" }

pub fn title(id: TuneId) -> Text { "{id.length.label} no. {id.seed}" }
