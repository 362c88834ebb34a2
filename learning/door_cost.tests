test "a cost is believed if the damper's is from 25% to 50%, and the compressor's is no more" {
  (compressor, damper, is_believed) = each(
    (100, 249, false),
    (100, 250, true),
    (500, 500, true),
    (100, 501, false),
    (301, 300, false),
  )
  cost = DoorCost { compressor: u16(compressor), damper: u16(damper) }
  expect cost.believed() == if is_believed { cost } else { DoorCost {} }
}
