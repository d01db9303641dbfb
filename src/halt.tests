test "a wave's name can't break the line" {
  wave = Wave { name: "a\nb", customers: ["ann", "bo"] }
  expect Halt.after_wave(wave, 1, 0).sentence()
    == "Halted after wave a�b: 1 of 2 missed the target."
}

test "a wave that halts the run stays the cause, whatever fails later" {
  var brake = Brake(1)
  wave = Wave { name: "canaries", customers: ["ann", "bo", "cy"], may_miss: 1 }
  expect brake.judge(wave, 1, 0) is none
  expect brake.judge(wave, 2, 0) == :after_wave(wave, 2, 0)
  expect brake.note_failure() is none and brake.judge(wave, 3, 0) is none
  expect brake.halt == :after_wave(wave, 2, 0)
}
