const drive_faults: List<Text> = [
  "drive fault",
  "az drive fault",
  "el drive fault",
  "az drive fault latched",
]

fn found(texts: [Text], event: Str) -> List<Text> {
  phrases = texts.map(text => Phrase { code: "C", severity: "minor", text })
  finder = Finder.of(phrases) else panic("the table is small")
  finder.find(event).map(hit => texts[hit.phrase_index])
}

test "only the longest of nested phrases is found" {
  expect found(drive_faults, "ACU: az drive fault latched") == ["az drive fault latched"]
  expect found(drive_faults, "ACU: az drive fault cleared") == ["az drive fault"]
  expect found(drive_faults, "drive fault") == ["drive fault"]
  expect found(drive_faults, each("", "all is well")).is_empty()
}

test "a longer phrase wins over one that starts before it" {
  expect found(["az drive", "drive fault latched"], "az drive fault latched")
    == ["drive fault latched"]
}

test "every fault in a line is found, even a repeated one" {
  expect found(drive_faults, "drive fault,el drive fault,drive fault")
    == ["drive fault", "el drive fault", "drive fault"]
}

test "case and spacing don't matter" {
  expect found(drive_faults, "AZ  Drive\tFAULT") == ["az drive fault"]
}

test "a phrase isn't found in part of a word, and hides nothing there" {
  expect found(drive_faults, "panel drive fault") == ["drive fault"]
  expect found(drive_faults, "az drive fault latchedx") == ["az drive fault"]
  expect found(["fault", "E10"], "default E101").is_empty()
  expect found(["fault", "[E10]"], "ACU_fault[E10]x") == ["fault", "[E10]"]
}

test "length is counted in characters" {
  expect found(["°°° x", "x abcd"], "°°° x abcd") == ["x abcd"]
}

test "a short phrase is found where the longer ones that start with it all lose" {
  texts: List<Text> = ["a", "a b", "a b c", "a b c d", "b c de f g h"]
  expect found(texts, "a b c de f g h") == ["a", "b c de f g h"]
}

test "an empty phrase is refused" {
  expect Finder.of([Phrase { code: "C", severity: "minor", text: "" }]) is none
}
