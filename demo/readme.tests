// Lets each example's test compare it with README.md.

const readme: [u8] = embed "../README.md"

// What README.md says that an example prints, or none if it doesn't have just that code. It leaves
// out the file's heading, and imports the package by the name that a user adds it under.
pub fn printed_by(example: [u8]) -> Text? {
  source = example.utf8_lossy()
  (_, after_import) = source.cut_text("import rainflow")
  text = readme.utf8_lossy()
  (_, after_code) = text.cut_text("```stet\nimport lab/rainflow{try after_import}```\n\n```text\n")
  (printed, _) = (try after_code).cut_text("```")
  printed
}

test "README.md has no code but the six examples that are tested here" {
  expect readme.utf8_lossy().count("```stet") == 6
}
