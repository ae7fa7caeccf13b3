import ./example

test "a backup reads back as the same deal" {
  expect read(write(example.harbourline())) == example.harbourline()
}

test "a file is refused if it's cut short, or its ids or its periods are unsound" {
  text = write(example.harbourline())
  for damaged in [
    "",
    text.first_bytes(500),
    text.replace(`"id":9,"title"`, `"id":8,"title"`),
    text.replace(`"document":12`, `"document":11`),
    text.replace(`"first":24288`, `"first":30000`),
  ] {
    expect damaged != text and read(damaged) is none
  }
}
