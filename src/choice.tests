const names: List<Text> = ["Lab 1", "Old Lab store", "Lab", "lab annex", "Labor ward", "Büro"]

fn chosen_by(prefix: Str) -> List<Text> {
  names.filter(name => Choice.only(prefix).has(Room { name, is_heated: true, line: 1 }))
}

test "a name has to begin with the text, exactly as it's written" {
  expect chosen_by("Lab") == ["Lab 1", "Lab", "Labor ward"]
  expect chosen_by("Lab ") == ["Lab 1"]
  expect chosen_by("lab") == ["lab annex"]
  expect chosen_by("Bü") == ["Büro"]
  expect chosen_by(each("LAB", " Lab", "Lab 12", "store", "Bu", "L*")).is_empty()
}
