const usual = `{step} exited with {code}`

fn found(pattern: Str, line: Str) -> Text {
  Pattern.of(pattern).find(line).map(exit => "{exit.step} ({exit.status})") else "nothing"
}

test "a pattern has each hole once" {
  expect is_pattern(usual) and is_pattern(`{code} {other} {step}`)
  expect not is_pattern(each("", `exited with {code}`, `{step}`, `{step} {step} {code}`))
  expect not is_pattern(`{step} {code} {code}`)
}

test "a pattern may match anywhere, and the rest of it is literal" {
  expect found(usual, "08:00:07 so arm exited with 4, alas") == "arm (exit 4)"
  expect found(usual, "(out/arm.log exited with 0)") == "out/arm.log (exit 0)"
  expect found(`rc={code} from {step}`, "08:00:07 rc=-11 from arm") == "arm (exit -11)"
  expect found(`[{step}] .*{code}`, "é [bras-é] .*2") == "bras-é (exit 2)"
  expect found(`[{step}] .*{code}`, "[arm] rc 2") == "nothing"
  expect found("\{step}\t\{code}", "arm    3") == "arm (exit 3)"
}

test "a step is a whole word, as far as the pattern's own text" {
  expect found(usual, "forearm exited with 1") == "forearm (exit 1)"
  expect found(usual, " exited with 1") == "nothing"
  expect found(`step={step} rc={code}`, "step=arm rc=1") == "arm (exit 1)"
  expect found(`step {step} rc={code}`, "step left arm rc=1") == "nothing"
  expect found(`{step}: exit {code}`, "08:00: arm: exit 1") == "arm (exit 1)"
  expect found(`{code} from {step}`, "1 from armature.") == "armature (exit 1)"
  expect found(`{code} from {step}.`, "1 from arm.log.") == "arm.log (exit 1)"
}

test "a code is a whole integer" {
  expect found(usual, "arm exited with {each("4x", "1.5", "0x1F", "-", "", "0_1")}") == "nothing"
  expect found(usual, "arm exited with 127.") == "arm (exit 127)"
  expect found(usual, "arm exited with {each("00", "-0")}") == "arm (exit 0)"
  expect found(usual, "arm exited with 18446744073709551616") == "arm (exit 18446744073709551616)"
  expect found(`{code} from {step}`, "{each("v10", "1.0", "2027-10")} from arm") == "nothing"
  expect found(`{code} from {step}`, "got -10 from arm") == "arm (exit -10)"
  expect found(`exit-{code} {step}`, "exit-3 arm") == "arm (exit 3)"
  expect found(usual, "a exited with nothing, and b exited with 2") == "b (exit 2)"
}

test "any code is read back, whatever is around the report" (
  code: Int,
  before: Text,
  after: Text,
  is_step_first: Bool,
) {
  (pattern, report) = if is_step_first {
    (usual, "arm exited with {code}")
  } else {
    (`rc={code} from {step}`, "rc={code} from arm")
  }

  exit = Pattern.of(pattern).find("{before} {report} {after}") else panic("it's there")
  expect exit.step == "arm" and (exit.status is :success) == (code == 0)
  expect "{exit.status}" == "exit {code}"
}
