import ./crew_model { Items, People }
import ./fixtures {
  Crew, Tokens, gsm_json, just_amina, mailing_to, model_parts, names_of, spell, tiny,
}

test "the file has each message, its parts and the total" {
  crews = fixtures.mailing_of("name,phone\nZoë,+254700000101")
  expect json.encode(Outbox.of(crews, crews.read_draft(`Hi {name}`)))
    == `{"draft":"Hi {name}","currency":"KES","price_per_part":0.800000,"total_parts":1,`
      + `"total_cost":0.800000,"messages":[{"name":"Zoë","phone":"+254700000101",`
      + `"encoding":"unicode","cost":0.800000,"text":"Hi Zoë","parts":["Hi Zoë"]}]}`
}

test "a flag is two characters, so it may span two parts" {
  crews = fixtures.mailing_of(just_amina)
  (first, second) = ("a".repeat(65) + "\u{1f1f0}", "\u{1f1ea}" + "b".repeat(5))
  expect Outbox.of(crews, crews.read_draft(first + second)).messages[0].parts == [first, second]
}

test "an empty or mistyped message isn't final" {
  crews = mailing_to(["Amina"])
  expect Outbox.of(crews, crews.read_draft(each("", " \n", `{=}`))) fails :empty
  expect Outbox.of(crews, crews.read_draft(`Hi {nmae}`)) fails :stray_brace
}

test "a message isn't final if a field that's left open runs into the next" {
  crews = mailing_to(["Amina"])
  typed = each(`{=Zoë will meet {name} at 7`, `Ask {=zoë or {=noël}`)
  expect Outbox.of(crews, crews.read_draft(typed)) fails :stray_brace
}

test "another JSON file isn't taken for saved messages" {
  expect Outbox.from_json(gsm_json) fails json.Error { .. }
}

test "the saved parts are a model's, and add up to what was shown" (tokens: Tokens, crew: Crew) {
  (typed, names) = ("a" + spell(tokens), names_of(crew))
  crews = mailing_to(names, tiny())
  pieces = crews.read_draft(typed)
  saved = Outbox.from_json(Outbox.of(crews, pieces).to_json())
  expect saved.draft == typed and saved.total_parts == crews.total_parts(pieces)
  expect saved.total_cost == saved.messages.sum(message => message.cost)
  for i, message in saved.messages {
    expect message.parts == model_parts(typed, names[i]) and message.parts.join("") == message.text
  }
}

test "each person's own cells are saved, unless someone has a gap or a blank message" (
  generated: Items,
  people: People,
) {
  // A generated message is seldom blank for just some people.
  items: Items = if each(true, false) { generated } else { [:with_fallback(:day, [])] }
  crews = crew_model.mailing_for(people)
  pieces = crews.read_draft(crew_model.typed(items))
  if people.any(person => person.has_gap(items)) {
    expect Outbox.of(crews, pieces) fails :gap(_)
  } else if people.all(person => person.message(items).is_blank()) {
    expect Outbox.of(crews, pieces) fails :empty
  } else if people.any(person => person.message(items).is_blank()) {
    expect Outbox.of(crews, pieces) fails :empty_for(_)
  } else {
    saved = Outbox.from_json(Outbox.of(crews, pieces).to_json())
    expect saved.messages.map(message => message.parts) == people.map(person => person.parts(items))
  }
}
