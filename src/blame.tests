fn step(
  name: Str,
  ending: Ending,
  take below: List<Chain?> = [],
  says: Str = "hello",
  order: Size = 0,
) -> Chain? {
  var excerpt = Excerpt.new()
  excerpt.add(Line { number: 1, text: says })
  frame = Frame {
    label: Label { name, depth: 0 },
    ending,
    excerpt,
    folder: "/",
    order,
    announcement: none,
  }

  chain_through(frame, below.filter_map(chain => chain))
}

fn names(found: Chain?) -> Text {
  chain = found else return ""
  chain.frames.reversed().map(frame => frame.label.name).join(" ")
}

test "the deepest failure is chosen, and the others are named" {
  chain = step("top", :failed, [step("a", :failed), step("b", :failed, [step("c", :failed)])])
  expect names(chain) == "top b c"
  expect chain is some(found) and found.outermost().also_failed.map(label => label.name) == ["a"]
}

test "a failure that a step got over isn't blamed" {
  expect names(step("top", :failed, [step("a", :passed, [step("b", :failed)])])) == "top"
}

test "a failure outweighs an error, which outweighs silence" {
  deep = step("a", :unfinished, [step("b", :unfinished)])
  noisy = step("c", :unfinished, says: "error: no arm")
  expect names(step("top", :failed, [deep, noisy, step("d", :failed)])) == "top d"
  expect names(step("top", :failed, [deep, noisy])) == "top c"
  expect names(step("top", :failed, [deep])) == "top a b"
}

test "a tie goes to the first that failed, or the last that hung" {
  expect names(step("top", :failed, [step("b", :failed, order: 2), step("a", :failed, order: 1)]))
    == "top a"
  expect names(step("top", :failed, [
    step("a", :unfinished, order: 1),
    step("b", :unfinished, order: 2),
  ])) == "top b"
}

test "the likely cause is the deepest step with any sign of trouble" {
  chain = step("top", :failed, [step("a", :failed, [step("tool", :unfinished)])])
  expect chain is some(found) and found.likely_cause().label.name == "a"
}
