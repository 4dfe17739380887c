// The inductions behind the claims on her warmth. Each rule is shown for one patch as it settles,
// then for one sweep, and then for all of them.
part of heat

proof fn sweeps_join(warmth: [Temperature], touches: [Touch], middle: Int, end: Int) {
  require warmth.size == patch_count
    and touches.size == patch_count
    and 0 <= middle <= end <= patch_count
  claim swept(swept(warmth, touches, 0, middle), touches, middle, end)
    == swept(warmth, touches, 0, end)

  if end > middle { sweeps_join(warmth, touches, middle, end - 1) }
}

proof fn sweeps_keep_order(colder: [Touch], warmer: [Touch], count: Int) {
  require is_colder(colder, warmer) and count >= 0
  claim is_nowhere_warmer(after_sweeps(colder, count), after_sweeps(warmer, count))

  if count > 0 {
    sweeps_keep_order(colder, warmer, count - 1)
    a_sweep_keeps_order(
      after_sweeps(colder, count - 1),
      after_sweeps(warmer, count - 1),
      colder,
      warmer,
      patch_count,
    )
  }
}

proof fn a_sweep_keeps_order(
  a: [Temperature],
  b: [Temperature],
  colder: [Touch],
  warmer: [Touch],
  end: Int,
) {
  require is_nowhere_warmer(a, b) and is_colder(colder, warmer) and 0 <= end <= patch_count
  claim is_nowhere_warmer(swept(a, colder, 0, end), swept(b, warmer, 0, end))

  if end > 0 {
    a_sweep_keeps_order(a, b, colder, warmer, end - 1)
    settling_keeps_order(
      end - 1,
      swept(a, colder, 0, end - 1),
      swept(b, warmer, 0, end - 1),
      colder[end - 1],
      warmer[end - 1],
    )
  }
}

proof fn settling_keeps_order(
  patch: Patch,
  a: [Temperature],
  b: [Temperature],
  colder: Touch,
  warmer: Touch,
) {
  require is_nowhere_warmer(a, b)
    and colder.pull == warmer.pull
    and colder.temperature <= warmer.temperature
  claim settled(patch, a, colder) <= settled(patch, b, warmer)
}

proof fn sweeps_cool(touches: [Touch], count: Int) {
  require touches.size == patch_count and count >= 0
  require every touch in touches { touch.temperature <= blood_temperature }
  claim every patch: Patch {
    warmth = after_sweeps(touches, count)[patch]
    warmth <= blood_temperature and (count == 0 or is_cooled(patch, warmth, touches[patch]))
  }

  if count > 0 {
    sweeps_cool(touches, count - 1)
    a_sweep_cools(after_sweeps(touches, count - 1), touches, patch_count)
  }
}

proof fn a_sweep_cools(start: [Temperature], touches: [Touch], end: Int) {
  require start.size == patch_count and touches.size == patch_count and 0 <= end <= patch_count
  require every touch in touches { touch.temperature <= blood_temperature }
  require every patch: Patch { start[patch] <= blood_temperature }
  claim every patch: Patch {
    warmth = swept(start, touches, 0, end)[patch]
    warmth <= blood_temperature and (patch >= end or is_cooled(patch, warmth, touches[patch]))
  }

  if end > 0 {
    a_sweep_cools(start, touches, end - 1)
    settling_cools(end - 1, swept(start, touches, 0, end - 1), touches[end - 1])
  }
}

proof fn settling_cools(patch: Patch, warmth: [Temperature], touch: Touch) {
  require warmth.size == patch_count and touch.temperature <= blood_temperature
  require every other: Patch { warmth[other] <= blood_temperature }
  claim settled(patch, warmth, touch) <= blood_temperature
  claim is_cooled(patch, settled(patch, warmth, touch), touch)
}
