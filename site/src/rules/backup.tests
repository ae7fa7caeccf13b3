import ./example

test "a backup reads back as the same deal" {
  expect read(write(example.harbourline())) == example.harbourline()
}

test "a file is refused if it's cut short, or its ids or its periods are unsound" {
  text = write(example.harbourline())
  for damaged in [
    "",
    text.first_bytes(500),
    text.replace(`"id":9,"title"`, `"id":8,"title"`),
    text.replace(`"id":2,"name":"Tern`, `"id":1,"name":"Tern`),
    text.replace(`"id":12,"name"`, `"id":1,"name"`),
    text.replace(`"company":5`, `"company":4`),
    text.replace(`"request":9`, `"request":8`),
    text.replace(`"document":12`, `"document":11`),
    text.replace(`"first":24288`, `"first":30000`),
  ] {
    expect damaged != text and read(damaged) is none
  }
}
