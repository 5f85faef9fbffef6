import ./crew_model { Items, People }
import ./fixtures { Crew, Tokens, mailing_to, model_parts, model_total, names_of, spell, tiny }

test "a long name, or one that needs Unicode, costs more for that person alone" {
  crews = mailing_to(["Amina", "Christabel", "Wanjirũ", "Halim"])
  pieces = draft.parse(["name"], `{name}` + "a".repeat(155))
  expect [0, 1, 2, 3].map(person => crews.fit(pieces, person).parts.size) == [1, 2, 3, 1]
  expect crews.total_parts(pieces) == 7 and crews.costliest_person(pieces) == 2
}

test "a name costs nothing if the message doesn't use it" {
  expect mailing_to(["Wanjirũ"]).total_parts(draft.parse(["name"], "a".repeat(160))) == 1
}

test "names of equal units may differ in where a character of two units falls" {
  pieces = draft.parse(["name"], "a".repeat(151) + `{name}` + "a".repeat(152))
  expect mailing_to(["€a", "a€"]).total_parts(pieces) == 2 + 3
}

test "the counts match a model's" (tokens: Tokens, crew: Crew) {
  (typed, names) = (spell(tokens), names_of(crew))
  crews = mailing_to(names, tiny())
  pieces = draft.parse(["name"], typed)
  counts = names.map(name => model_parts(typed, name).size)
  for person, count in counts { expect crews.fit(pieces, person).parts.size == count }
  expect crews.total_parts(pieces) == model_total(typed, names)
  expect counts.find_where(count => count == counts.max()) == crews.costliest_person(pieces)
}

test "the counts with any fields match a model's" (items: Items, people: People) {
  crews = crew_model.mailing_for(people)
  pieces = crews.read_draft(crew_model.typed(items))
  counts = people.map(person => person.parts(items).size)
  for person, count in counts { expect crews.fit(pieces, person).parts.size == count }
  expect crews.total_parts(pieces) == counts.sum()
  expect counts.find_where(count => count == counts.max()) == crews.costliest_person(pieces)
}
