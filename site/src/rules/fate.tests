test "each of a claim's consequences meets its own fate" {
  theory = Theory { school: :worm, patches: [:rails, :anchor] }
  facts: List<Finding> = [:hum, :cold, :metal]
  consequences: List<Finding> = [:hum, :warm, :slime, :heartbeat, :at_farms]
  expect consequences.map(consequence => Fate.of(consequence, theory, facts))
    == [:confirmed, :refuted, :excused, :untested, :overruled]
}
