fn found_in(text: Str) -> Text {
  find(text).map(place => "{place.path}@{place.line}").join(" ")
}

test "quotes and brackets around a place are dropped, and so is punctuation after it" {
  (open, close) =
    each(("", ""), ("\"", "\""), ("('", "')"), ("[", "]"), ("<", ">"), ("`", "`"), ("‘", "’"))
  after = each("", ":", ".", ",", ";", "?!", "...", "…")
  path = each("limits", "../conf/arm.yaml", "/run/é.csv", "_build/.env")
  expect found_in("ERROR at {open}{path}:12{close}{after} again") == "{path}@12"
}

test "a column is ignored, unless the name ends in a number" {
  expect found_in("arm.yaml:2:7: bad value") == "arm.yaml@2 arm.yaml:2@7"
  expect found_in("arm.yaml:2:0") == "arm.yaml@2"
  expect found_in("arm.yaml:2:99999999999999999999") == "arm.yaml@2"
}

test "places come in order, and once each" { expect found_in("b:2 a:1 b:2 a:03") == "b@2 a@1 a@3" }

test "a word is tried whole, and then in parts" {
  expect found_in("at move(arm.py:3)") == "move(arm.py@3 arm.py@3"
  expect found_in("a:1,b:2") == "a:1,b@2 a@1 b@2"
}

test "these aren't places" {
  text = each("", "a", "a:", ":4", "a:0", "a:-4", "a:+4", "a:4x", "a:4.5", "a: 4", "a:4:x", "::")
  expect find(text).is_empty()
  expect find("a:99999999999999999999").is_empty()
}

test "a path is always as it was written" (text: Text) {
  expect find("{text} {text}:7").all(place => "{text}:7".contains("{place.path}:"))
}
