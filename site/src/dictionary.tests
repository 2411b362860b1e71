test "the tutor's form begins by counting whatever has a Russian letter, and nothing else" (
  before: Text,
  after: Text,
) {
  known = Dictionary([], [])
  form = "{before}{each("с", "ё", "я")}{after}"
  expect known.guess(form) == form
  expect known.guess(each("12", "wi-fi", "günaydın")) == ""
}
