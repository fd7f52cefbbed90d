import ./workday { most_people }

test "no two people share a name, even on the fullest day" {
  expect Set.of(List.filled_by(most_people, person => full_name(person))).size == most_people
}
