// Numbers as a catch log writes them, and trees that narrow a range around recent values.
import ./tree { Band, Span }

// Longer numbers would overflow a tree's leaves, so they're spelled instead.
const max_digits = 15

// A number without its decimal point, so 3.45 is 345.
pub type Units = Int where -1_000_000_000_000_000 < it < 1_000_000_000_000_000
pub type Digits = Int where 0 <= it <= max_digits

// `width` is the digits that zeros pad the whole part to, as in a bearing of 007.
pub data Number { units: Units, places: Digits = 0, width: Digits = 1 }

pub fn parse(text: Str) -> Number? {
  unsigned = text.trim_prefix("-")
  (whole, after_point) = unsigned.cut('.')
  fraction = after_point else ""
  if whole.is_empty() or after_point == "" or whole.size + fraction.size > max_digits {
    return none
  }

  size = try Units.of(try (whole + fraction).parse_digits(10))
  Number {
    units: if unsigned == text { size } else { -size },
    places: fraction.size,
    width: if whole.starts_with("0") { whole.size } else { 1 },
  }
}

// Returns none if the number can't be written exactly with that many places.
fn Number.units_at(self, places: Digits) -> Units? {
  if places >= @places {
    return Units.of(try @units.checked_mul(10.pow(places - @places)))
  }

  divisor = 10.pow(@places - places)
  if @units % divisor == 0 { @units / divisor } else { none }
}

// Every number from `low` to `high`, in steps of the last decimal place.
pub data Range { low: Units, high: Units, places: Digits = 0, width: Digits = 1 } where low <= high

pub fn Range.between(low: Number, high: Number) -> Range? {
  places = max(low.places, high.places)
  first = try low.units_at(places)
  last = try high.units_at(places)
  if first > last { return none }
  Range { low: first, high: last, places, width: low.width }
}

// For a question that states no range, returns one with ample room around its earlier answers.
// Returns none unless most of them were numbers.
pub fn Range.suggested_by(answers: [Text]) -> Range? {
  seen = answers.filter_map(answer => parse(answer))
  if seen.size * 2 <= answers.size { return none }

  places = try seen.map(number => number.places).max()
  width = try seen.map(number => number.width).max()
  values = seen.filter_map(number => number.units_at(places))
  low = try Units.of(min(try values.min(), 0) * 10)
  high = try Units.of(max(try values.max(), 1) * 10)
  Range { low, high, places, width }
}

pub fn Range.count(self) -> Int { @high - @low + 1 }

pub fn Range.has(self, units: Units) -> Bool { @low <= units <= @high }

// Whether `inner` lies inside this range, in the same steps.
pub fn Range.holds(self, inner: Range) -> Bool {
  @places == inner.places and @low <= inner.low and inner.high <= @high
}

// The range's numbers are counted from 0.
pub fn Range.text_at(self, position: Size) -> Text {
  require position < @count()

  units = @low + position
  scale = 10.pow(@places)
  sign = if units < 0 { "-" } else { "" }
  whole = "{sign}{(units.abs() / scale).zero_pad(@width)}"
  if @places == 0 { whole } else { "{whole}.{(units.abs() % scale).zero_pad(@places)}" }
}

pub fn Range.position_of(self, text: Str) -> Size? {
  units = try (try parse(text)).units_at(@places)
  if @low <= units <= @high { units - @low } else { none }
}

// Whether one of its numbers is typed just so. "0" isn't, if they have a decimal place.
pub fn Range.writes(self, text: Str) -> Bool {
  @position_of(text) is some(position) and @text_at(position) == text
}

// How an answer's weight is shared between itself and the numbers within some percent of it.
table Spread | percent: Int | share: F64 {
  exact      | 0            | 0.4
  near       | 5            | 0.3
  far        | 25           | 0.3
}

// Each answer counts this much less than the one after it.
const fading = 0.98

// The weight that's spread over the whole range, so that a surprise costs only a few more presses.
const surprise_share = 0.1

// Weighs the range's positions by `answers`, which are oldest first.
pub fn Range.bands(self, answers: [Text]) -> List<Band> {
  var bands = List<Band>(), seen = Set<Size>(), recency = 1.0, total = 1.0
  for position in reverse answers.filter_map(answer => @position_of(answer)) {
    // A repeat counts for that very number, so one that never varies takes a single press.
    if seen.has(position) {
      bands.push(spread_over(@around(position, 0), recency))
    } else {
      for spread in Spread.all {
        bands.push(spread_over(@around(position, spread.percent), recency * spread.share))
      }
    }

    seen.add(position)
    total += recency
    recency *= fading
  }

  bands.push(spread_over(Span { start: 0, end: @count() }, total * surprise_share))
  bands
}

fn Range.around(self, position: Size, percent: Int) -> Span {
  reach = (@low + position).abs() * percent / 100
  Span { start: max(position - reach, 0), end: min(position + reach + 1, @count()) }
}

fn spread_over(span: Span, weight: F64) -> Band { Band { span, weight: weight / F64(span.size()) } }
