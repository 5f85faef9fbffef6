// The carrier's character tables, part sizes and price, and how it sends one message.
import json { Json }
import ./parts { Part, Sizes, Width }

pub type Money = Decimal(6)

// The limit leaves room in a total for 90 million parts.
pub type Price = Money where 0 <= it <= 100_000

pub table Encoding | label: Str {
  standard         | "standard"
  unicode          | "Unicode"
}

pub type Carrier {
  pub readonly currency: Text,
  pub readonly price_per_part: Price,
  pub readonly standard: Sizes,
  pub readonly unicode: Sizes,
  // The units of each character that the standard encoding has.
  pub readonly tables: Map<Char, Width>,
  // Some character that takes one unit.
  pub readonly cheapest: Char,
}

data CarrierFile is Json {
  currency: Text,
  price_per_part: Price,
  standard: Sizes,
  unicode: Sizes,
  one_unit: Text,
  two_units: Text,
}

pub type BadTables = no_one_unit | in_both(Char)

pub BadTables is Shown {
  fn text(self) -> Text {
    match self {
      :no_one_unit => "one_unit has no characters"
      :in_both(char) => "{code_point(char)} is in both one_unit and two_units"
    }
  }
}

pub fn Carrier.from_json(bytes: [u8]) -> Carrier {
  file = json.decode_strict<CarrierFile>(bytes)
  cheapest = file.one_unit.char_list().first() else fail BadTables.no_one_unit
  var tables = Map<Char, Width>()
  for char in file.one_unit.chars { tables[char] = 1 }
  for char in file.two_units.chars {
    if tables.get(char) == 1 { fail BadTables.in_both(char) }
    tables[char] = 2
  }

  Carrier {
    currency: file.currency,
    price_per_part: file.price_per_part,
    standard: file.standard,
    unicode: file.unicode,
    tables,
    cheapest,
  }
}

pub fn code_point(char: Char) -> Text { "U+{Int(char).hex(4).upper_ascii()}" }

// How one message is sent.
pub data Fit { encoding: Encoding, parts: List<Part> }

// What the carrier counts for a character.
pub spec fn Carrier.units_charged(self, encoding: Encoding, char: Char) -> Int {
  match encoding {
    :standard => @tables.get(char) else 0
    :unicode => if Int(char) < 0x1_0000 { 1 } else { 2 }
  }
}

pub spec fn Carrier.has_all(self, message: [Char]) -> Bool {
  every char in message { @tables.has(char) }
}

pub spec fn Carrier.widths_charged(self, encoding: Encoding, message: [Char]) -> [Int] {
  message.map(char => @units_charged(encoding, char))
}

// How many parts the carrier charges for a message.
pub spec fn Carrier.parts_charged(self, message: [Char]) -> Int {
  if @has_all(message) {
    parts.count_charged(@widths_charged(:standard, message), @standard)
  } else {
    parts.count_charged(@widths_charged(:unicode, message), @unicode)
  }
}

pub fn Carrier.fit(self, message: [Char]) -> Fit {
  claim result.parts.size == @parts_charged(message)
  claim (result.encoding is :standard) == every char in message { @tables.has(char) }
  claim parts.covers(result.parts, message.size)
  claim every part in result.parts {
    part.units == message[part.start..part.end].sum(char => @units_charged(result.encoding, char))
  }

  claim every part in result.parts {
    part.units <= @sizes(result.encoding).room(result.parts.size)
  }

  // It's the split that's proved to have the fewest parts.
  claim result.parts == parts.split(@encode(message).1, @sizes(result.encoding))

  (encoding, widths) = @encode(message)
  Fit { encoding, parts: parts.split(widths, @sizes(encoding)) }
}

// One character that the tables lack puts the whole message in Unicode, whose units are UTF-16's.
pub fn Carrier.encode(self, message: [Char]) -> (Encoding, List<Width>) {
  claim (result.0 is :standard) == every char in message { @tables.has(char) }
  claim result.1.size == message.size
  claim every i, char in message { result.1[i] == @units_charged(result.0, char) }

  var widths = List<Width>()
  for char in message {
    widths.push(@tables.get(char) else return (:unicode, message.map(unicode_width)))
  }

  (:standard, widths)
}

pub fn unicode_width(char: Char) -> Width {
  if Int(char) > 0xffff { 2 } else { 1 }
}

pub fn unicode_units(text: Str) -> Int { text.char_list().sum(char => Int(unicode_width(char))) }

pub fn Carrier.sizes(self, encoding: Encoding) -> Sizes {
  claim result == if encoding is :unicode { @unicode } else { @standard }

  match encoding {
    :standard => @standard
    :unicode => @unicode
  }
}

pub fn Carrier.cost(self, part_count: Int) -> Money {
  claim result.units == @price_per_part.units * part_count

  @price_per_part * part_count
}

// Writes an amount exactly, with at least two places, as in "KES 12.80" or "USD 0.0079".
pub fn Carrier.money_text(self, amount: Money) -> Text {
  (whole, places) = amount.text().without_trailing_zeros().cut('.')
  "{@currency} {whole}.{(places else "").pad_end(2, '0')}"
}
