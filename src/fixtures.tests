// What several files of tests share.
import csv
import system { FakeDisk }
import ./app { App }
import ./carrier { Carrier }
import ./mailing { Mailing }
import ./recipients { Row }

pub const gsm_json: [u8] = embed "../sample/carrier.json"
pub const sample_list: [u8] = embed "../sample/crews.csv"

pub fn gsm() -> Carrier { carrier_from(gsm_json) }

// The sample carrier's file, with one piece of its text replaced.
pub fn gsm_json_with(from: Str, to: Str) -> List<u8> { gsm_json.replace(from, to) }

// The same tables with tiny parts, so that short generated messages split.
pub fn tiny() -> Carrier {
  carrier_from(
    gsm_json_with(`160, "part": 153`, `12, "part": 9`).replace(`70, "part": 67`, `6, "part": 4`)
  )
}

fn carrier_from(file: [u8]) -> Carrier {
  Carrier.from_json(file) catch e { panic("the sample is invalid: {e}") }
}

pub fn mailing_to(names: [Text], rates: Carrier = gsm()) -> Mailing {
  mailing_of(csv_of(["name"], names.map(name => [name])), rates)
}

pub fn mailing_of(list: Str, rates: Carrier = gsm()) -> Mailing {
  Mailing.new(rates, recipients.from_csv(list) catch e { panic("the list is invalid: {e}") })
}

pub fn csv_of(headings: Row, rows: [Row]) -> Text {
  var writer = csv.Writer.for_programs(',')
  for row in [headings] + rows { writer.write_row(row) }
  writer.take_text()
}

// One of each sort of thing that affects a count, to generate messages and names from.
pub table Token | typed: Str {
  letter        | "a"
  word          | "day "
  euro          | "€"
  bracket       | "["
  tilde         | "~"
  curly_quote   | "’"
  dash          | "–"
  ellipsis      | "…"
  accent        | "ê"
  loose_accent  | "e\u{301}"
  invisible     | "\u{200b}"
  emoji         | "🌉"
  line_break    | "\n"
  typed_name    | "Zoë"
  kept_name     | `{=ñô}`
  name_field    | `{name}`
}

pub type Tokens = List<Token> where it.size <= 24
pub type Crew = List<Tokens> where 1 <= it.size <= 4

pub fn spell(tokens: [Token]) -> Text { tokens.map(token => token.typed).join("") }

pub fn names_of(crew: Crew) -> List<Text> { crew.map(tokens => "B" + spell(tokens.first_items(3))) }

// A model of the tiny carrier, which shares no code or tables with the program. It knows only the
// characters of a Token, and their substitutes. It returns the text of each part.
pub fn model_parts(typed: Str, name: Str) -> List<Text> {
  model_split(typed.replace(`{=ñô}`, "ñô").replace(`{name}`, name))
}

pub fn model_split(text: Str) -> List<Text> {
  is_standard = text.char_list().all(char => Int(char) < 128 or char is '€' | 'é' | 'ñ')
  (single, room) = if is_standard { (12, 9) } else { (6, 4) }
  if text.is_empty() { return [] }
  if model_units(text, is_standard) <= single { return [text] }

  var texts: List<Text> = [""]
  for char in text.chars {
    if model_units("{texts[texts.size - 1]}{char}", is_standard) > room { texts.push("") }
    texts[texts.size - 1].push_char(char)
  }

  texts
}

fn model_units(text: Str, is_standard: Bool) -> Int {
  doubled = if is_standard {
    ["€", "[", "]", "~", "|", `{`, `}`].sum(char => text.count(char))
  } else {
    text.count("🌉")
  }

  text.char_count() + doubled
}

pub fn model_total(typed: Str, names: [Text]) -> Int {
  names.sum(name => model_parts(typed, name).size)
}

pub const crew_list = """
  name,phone,Work date,place,foreman
  Amina,+254700000101,Friday 14 May,Kisumu,Otieno
  Baraka,+254700000107,14–15 May,Siaya,Zoë
  Halima,+254700000108,Monday 17 May,,Otieno
  Wanjirũ,+254700000103,14–15 May,Siaya,Zoë
  """

// With this, a short message takes one standard part, or two in Unicode.
pub const tail = ". The crew meets on Friday at seven by the old ford, so bring your gloves."

pub const just_amina = "name,phone\nAmina,0701\n"

// A number as the gateway has it, one as people write it, and none.
pub const phone_list = """
  name,phone,place
  Amina,+254700000101,Kisumu
  Wanjirũ,0700 000 103,"Siaya, north bank"
  Halima,,
  """

// The sheet with these rows below its first.
pub fn sheet_with(rows: [Text]) -> Text {
  "phone,message\r\n" + rows.map(row => "{row}\r\n").join("")
}

// The sheet that sends one text to the three people of `phone_list`.
pub fn sheet_saying(cell: Str) -> Text {
  sheet_with(["+254700000101,{cell}", "0700 000 103,{cell}", ",{cell}"])
}

// The sheet that sends them Hi {name}.
pub const greetings =
  sheet_with(["+254700000101,Hi Amina", "0700 000 103,Hi Wanjirũ", ",Hi Halima"])

pub fn disk_with_inputs() -> FakeDisk {
  var disk = FakeDisk.new()
  disk.files["carrier.json"] = copy gsm_json
  disk.files["crews.csv"] = copy phone_list.bytes
  disk
}

// A window that has just tried to save this text, for Amina alone.
pub fn after_saving(text: Str) -> App {
  var app = App.new(mailing_to(["Amina"]), text)
  app.save("out.json")
  app
}

// `totals` has the total for the text as typed, and then that of each offer that was ever shown.
pub data Outcome { text: Text, totals: List<Int> }

// Takes the best offer until there's none.
pub fn after_offers(typed: Str, crews: Mailing = mailing_to(["Amina"])) -> Outcome {
  var app = App.new(crews, typed)
  var totals: List<Int> = [app.review.total_parts]
  while app.review.offers.first()?.total_parts is some(promised) {
    totals += app.review.offers.map(offer => offer.total_parts)
    app.accept_offer()
    expect app.review.total_parts == promised
  }

  Outcome { text: app.editor.text(), totals }
}
