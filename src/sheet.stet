// The sheet for the gateway's bulk upload: each person's number and whole text, as CSV.
import csv
import ./outbox { Message, Outbox }
import ./recipients

pub fn text_of(saved: Outbox) -> Text {
  // The writer for spreadsheets would put a ' before +254…, and so change the number.
  var writer = csv.Writer.for_programs(',')
  writer.write_row(["phone", "message"])
  for message in saved.messages { writer.write_row(row_for(message)) }
  writer.take_text()
}

fn row_for(message: Message) -> List<Text> {
  phone = message.phone else ""
  [if recipients.looks_empty(phone) { "" } else { phone }, message.text]
}
